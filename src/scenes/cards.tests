// The cards and small books that several scenes share.
import server/scenarios { TestClient }
import /share/card { Card, card_for }
import /src/account { joined }
import /src/claims
import /src/desk { approved }

// Bo and Jo are Youth and Junior, Cy is only Junior, and Di is a Master. None comes near Ann's Open
// records.
pub fn anns_card() -> Card { card_for("Ann", "2023-06-01", 90, 110) }
pub fn bos_card() -> Card { card_for("Bo", "2025-05-10", 60, 75, born: 2009) }
pub fn jos_card() -> Card { card_for("Jo", "2025-06-01", 50, 60, born: 2009) }
pub fn cys_card() -> Card { card_for("Cy", "2024-06-01", 65, 70, born: 2005) }
pub fn dis_card() -> Card { card_for("Di", "2025-01-01", 0, 85, born: 1985) }

// Returns the id of Bo's claim.
pub fn approve_ann_and_bo(secretary: TestClient, bo: TestClient) -> Text {
  _ = approved(secretary, joined("ann"), anns_card())
  approved(secretary, bo, bos_card())
}

// Fills the book, and returns the id of Dee's late claim. Her snatch cancels Bea's but not Cat's,
// her clean and jerk is no record, and her total cancels nothing.
pub fn late_claim(secretary: TestClient, coach: TestClient) -> Text {
  _ = approved(secretary, coach, card_for("Ann", "2023-01-01", 80, 100))
  _ = approved(secretary, coach, card_for("Bea", "2025-01-01", 82, 110))
  _ = approved(secretary, coach, card_for("Cat", "2026-01-01", 87))
  coach.send(Server.claims.send(card_for("Dee", "2024-01-01", 84, 98)))
}
