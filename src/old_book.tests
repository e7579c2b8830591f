// A book that the built program saved at commit 66e7533, which allowed what today's refuses.
//
// "coach" had Ann's snatch of 50 kg from 2020 approved and withdrawn. The sample was then loaded,
// and these were approved beside it: Eve's 50 kg from 2022, Bea's 76 kg from 2023, and Cat's 110 kg
// and then Dee's earlier 120 kg from 2026.
//
// The account of "odd" is named U+3164. It has one waiting claim, whose lifter is "A\nB", whose
// club is U+202E and whose meet is "A\0".
import gzip
import server/scenarios { TestClient, anonymous, checkpoint }
import ./account { mailed_code, signed_in }
import ./main
import ./reset

const first_log: [u8] = embed "../test/old_book/state.0"
const second_log: [u8] = embed "../test/old_book/state.1.gz"
const end: [u8] = embed "../test/old_book/state.end"
const repeats: [u8] = embed "../test/old_book/state.repeats"

pub fn play_on_old_book(scene: fn()) {
  unpacked = gzip.decompress(second_log, 1 << 20)
  files: [(Str, [u8])] = [
    ("data/state.0", first_log),
    ("data/state.1", unpacked),
    ("data/state.end", end),
    ("data/state.repeats", repeats),
  ]

  main.play_on(files, scene)
}

// No password that was saved outside a test works in one, so each person chooses theirs again.
pub fn returning_user(name: Str) -> TestClient {
  since = checkpoint()
  anonymous().send(Server.reset.send_link("{name}@example.com"))
  anonymous().send(Server.reset.set_password(mailed_code(name, since), "a-password"))
  signed_in(name)
}
