// Books that earlier releases of the built program saved, which still have to open.
import gzip
import server/scenarios { TestClient, anonymous, checkpoint }
import ./account { mailed_code, signed_in }
import ./main
import ./reset

// This is from commit 66e7533, which allowed what today's refuses.
//
// "coach" had Ann's snatch of 50 kg from 2020 approved and withdrawn. The sample was then loaded,
// and these were approved beside it: Eve's 50 kg from 2022, Bea's 76 kg from 2023, and Cat's 110 kg
// and then Dee's earlier 120 kg from 2026.
//
// The account of "odd" is named U+3164. It has one waiting claim, whose lifter is "A\nB", whose
// club is U+202E and whose meet is "A\0".
pub const mixed_book: [(Str, [u8])] = embed "../test/old_books/mixed/"

// This is from commit ec497d1, just before there were age groups.
//
// "ann" had Ann's 80 / 100 of 2025-05-10 approved, and then "bo" had Bo's 85 / 90 of 2024-06-01.
// That recalled Ann's snatch, which was ticked off.
pub const ungrouped_book: [(Str, [u8])] = embed "../test/old_books/ungrouped/"

// Starts the server on one of those, and runs a scene.
pub fn play_on_book(book: [(Str, [u8])], scene: fn()) {
  files = book.map(((name, bytes)) => unpacked(name, bytes))
  main.play_on(files.map(((path, bytes)) => (path[..], bytes[..])), scene)
}

fn unpacked(name: Str, bytes: [u8]) -> (Text, List<u8>) {
  plain_name = name.strip_suffix(".gz") else return ("data/{name}", bytes)
  ("data/{plain_name}", gzip.decompress(bytes, 1 << 20))
}

// No password that was saved outside a test works in one, so each person chooses theirs again.
pub fn returning_user(name: Str) -> TestClient {
  since = checkpoint()
  anonymous().send(Server.reset.send_link("{name}@example.com"))
  anonymous().send(Server.reset.set_password(mailed_code(name, since), "a-password"))
  signed_in(name)
}
