// What becomes of a book that was saved before there were age groups.
import test_tabs { css }
import server/scenarios { kill, start }
import ../share/card { Lift, card_for }
import ./claims
import ./desk { approve_claim, groups_in_use, public_book, public_steps }
import ./old_books { play_on_book, returning_user, ungrouped_book }
import ./recalls { outstanding }

with scenarios, test_tabs

const anns_id = "803a85f51d022275e96a7d1d"

test "a book from before the groups keeps its histories, recall, tick and certificate addresses" {
  play_on_book(ungrouped_book, () => {
    (secretary, ann) = (returning_user("admin"), returning_user("ann"))
    expect Lift.all.map(lift => public_steps(lift).join(", "))
      == ["Bo 85", "Bo 90, Ann 100", "Bo 175, Ann 180"]
    [recall] = secretary.send(Server.recalls.list()) else panic("only her snatch is recalled")
    expect recall.claim_id == anns_id and recall.lift is :snatch and recall.is_returned
    expect recall.group is :open and groups_in_use() == [:open]

    tab = ann.open_tab("/claims/{anns_id}")
    expect tab.texts(css(".stakes .stamp"))
      == ["Certificate returned", "Current record", "Current record"]
    tab.visit("/claims/{anns_id}/certificates/total")
    expect tab.is_visible("Print") and tab.screen().contains("total with 180 kg")
    tab.visit("/claims/{anns_id}/certificates/snatch")
    expect not tab.is_visible("Print")

    secretary.send(Server.recalls.set_returned(anns_id, :open, :snatch, recall.since, false))
    expect outstanding(secretary) == ["Ann snatch 80: Bo"]
  })
}

test "an old lift that's sent again with its year takes its age group, and leaves Open alone" {
  play_on_book(ungrouped_book, () => {
    (secretary, ann) = (returning_user("admin"), returning_user("ann"))
    id = ann.send(Server.claims.send(card_for("Ann", "2025-05-10", 80, 100, born: 1985)))
    review = secretary.send(Server.desk.review(id))
    expect review.duplicates.map(it => it.id) == [anns_id] and review.other_years.is_empty()

    approve_claim(secretary, id)
    kill()
    start([])
    expect public_book(:masters_40) == "Ann 80 / Ann 100 / Ann 180"
    expect ann.send(Server.claims.details(id)).standings.map(it => it.standing)
      == [:no_record, :no_record, :no_record, :current, :current, :current]
    expect ann.send(Server.claims.details(anns_id)).standings.map(it => it.standing)
      == [:returned, :current, :current]
  })
}
