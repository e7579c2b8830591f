import test_tabs { BrowserTab, css, open_tab }
import server/scenarios
import /src/account { joined, signed_in }
import /src/claims
import /src/desk { approve_claim, public_steps }
import /src/main { play }
import /src/old_books { mixed_book, play_on_book, returning_user }
import /src/sample
import ./helpers { fill_card }

with scenarios, test_tabs

const refusal =
  "Use a name that can be seen, with no line break, control character or direction control."

// Types an invisible name and sends the form, which has to answer at that field.
fn expect_refusal(tab: BrowserTab, label: Str, button: Str) {
  tab.type(label, "\u{3164}")
  tab.click(button)
  expect tab.texts(css("label + .field-error")) == [refusal]
  expect tab.attribute(label, "aria-invalid") == "true"
}

test "the message stands by the name on a card that's sent or corrected" {
  play(() => {
    ann = joined("ann")
    label = each("Lifter's name", "Club (optional)", "Meet")
    tab = ann.open_tab("/claim")
    fill_card(tab)
    expect_refusal(tab, label, "Send to the secretary")
    tab.type(label, "李雯雯")
    tab.click("Send to the secretary")
    tab.click("Correct")
    expect_refusal(tab, label, "Send it again")
  })
}

test "the message stands by the name of someone who joins, is invited or is renamed" {
  play(() => {
    joining = open_tab("/sign-in")
    joining.click("Create an account")
    joining.type("Email", "ann@example.com")
    joining.type("Password", "a-password")
    expect_refusal(joining, "Name", "Join")

    tab = signed_in("admin").open_tab("/people")
    tab.type("Their email", "bo@example.com")
    expect_refusal(tab, "Their name", "Invite")
    tab.visit("/account")
    tab.type("Your name", "\u{3164}")
    tab.click("Change name")
    expect tab.texts(css("fieldset[name=name] .field-error")) == [refusal]
    tab.type("Your name", "Zoë O’Neill-Łuk")
    tab.click("Change name")
    expect tab.is_visible("Your name has been changed.") and tab.count(css(".field-error")) == 0
  })
}

test "a claim that was saved with unreadable names is listed, declined and corrected" {
  play_on_book(mixed_book, () => {
    (secretary, odd) = (returning_user("admin"), returning_user("odd"))
    [listed] = odd.send(Server.claims.mine()) else panic("there's one claim")
    expect listed.lifter == "A\nB"
    office = secretary.open_tab("/desk")
    office.click("A B")
    office.click("Decline")
    office.type("Reason, which the claimant will see", "Who is this?")
    office.click("Decline it")

    tab = odd.open_tab("/claims/{listed.id}")
    expect tab.is_visible("The secretary declined this claim: Who is this?")
    tab.click("Correct")
    tab.type("Lifter's name", "Ann")
    tab.click("Send it again")
    own = odd.send(Server.claims.details(listed.id)).own
    expect own.status is :waiting and own.card.lifter == "Ann" and own.card.club == "\u{202e}"

    tab.visit("/account")
    tab.type("Your name", "Odd")
    tab.click("Change name")
    expect odd.send(Server.account.my_name()) == "Odd"
  })
}

test "a claim that was saved with unreadable names can be approved as it is" {
  play_on_book(mixed_book, () => {
    secretary = returning_user("admin")
    secretary.send(Server.sample.remove())
    approve_claim(secretary, returning_user("odd").send(Server.claims.mine())[0].id)
    expect public_steps(:snatch).has("A\nB 80")
  })
}
