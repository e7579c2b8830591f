import test_tabs { css }
import server/scenarios
import /share/card { card_for }
import /src/account { joined, signed_in }
import /src/claims
import /src/desk
import /src/main { play }
import /src/people { invited }

with scenarios, test_tabs

test "she clears a disabled account's junk from the desk, and from a real claim's rivals" {
  play(() => {
    (secretary, (jo, _)) = (signed_in("admin"), invited("jo"))
    for _ in 0..200 {
      _ = jo.send(Server.claims.send(card_for("Junk", "1973-01-01", 298)))
    }

    id = joined("ann").send(Server.claims.send(card_for("Ann", "2025-05-10", 80)))
    tab = secretary.open_tab("/people")
    expect not tab.is_visible("Clear claims of jo@example.com")
    tab.click("Disable jo@example.com")
    tab.click("Clear claims of jo@example.com")
    expect tab.is_visible("Delete 200 claims?")
    tab.click("Cancel")
    expect secretary.send(Server.desk.review(id)).rivals.size == 200

    tab.click("Clear claims of jo@example.com")
    tab.click("Delete for good")
    expect not tab.is_visible("Clear claims of jo@example.com")
    expect secretary.send(Server.desk.review(id)).rivals.is_empty()
    tab.visit("/desk")
    expect tab.texts(css("tbody a")) == ["Ann"]
  })
}
