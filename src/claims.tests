import server/scenarios { anonymous }
import ../share/card { card_for }
import ./account { joined }
import ./main { play }

with scenarios

test "a claim needs an account, a day that has come and a good lift" {
  play(() => {
    (ann, today) = (joined("ann"), card_for("Ann", "2027-03-01", 80))
    _ = ann.send(Server.claims.send(today))
    expect anonymous().send(Server.claims.send(today)) fails e and e.kind is :signed_out
    expect ann.send(Server.claims.send(card_for("Ann", "2027-03-02", 80))) fails e
      and e.message == "That day hasn't come yet."
    expect ann.send(Server.claims.send(card_for("Ann", "2027-03-01", 0, 0))) fails e
      and e.message.contains("nothing to claim")
  })
}
