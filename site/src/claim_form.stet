// The screens where a lifter or a coach makes a claim, or corrects one.
import editing { Draft }
import locale
import router
import widgets/toasts
import ../../share/card { Bests, Card, age_on }
import ../../share/classes { class_for }
import ../../share/groups { groups_for, is_possible_age }
import ../../src/account
import ../../src/claims
import ./barbell { Barbell }
import ./card_fields { CardFields }
import ./layout { Layout }
import ./manual { Chapter, Figure, Notice }
import ./stakes { StakeLists }

view NewClaimScreen() at "/claim" in Layout {
  live name = await Server.account.my_name()
  var draft = Draft<Card>.blank()

  <Chapter
    number={3}
    title="Make a claim"
    lead="Copy the scoresheet. It doesn't matter how long ago the meet was."
  />
  <form
    class="beside"
    edits={edit @draft}
    key={1}
    on.submit={
      id = await Server.claims.send(form)
      form.reset()
      toasts.show("Your claim has been sent to the secretary.", kind: :success)
      router.push("/claims/{id}")
    }
  >
    <div class="stack"><CardFields card={edit @draft}/></div>
    <Workings card={@draft} is_sent={false}>
      <button class="primary">"Send to the secretary"</button>
      <small class="muted">
        "You're sending this as {@name}. Only you and the secretary see it. If it sets a record, the lifter's name, club, meet and best lift are published, but never the bodyweight or the year of birth."
      </small>
    </Workings>
  </form>
}

view CorrectClaimScreen(id: Text) at "/claims/{id}/correct" in Layout {
  live details = await Server.claims.details(id)
  var draft = Draft.of(@details.own.card)

  <Chapter
    number={3}
    title="Correct a claim"
    lead="The secretary will check the new card in place of the old."
  />
  if not @details.may_change {
    <Notice severity={:warning}>
      "Only its claimant can correct a claim, and only until it's approved."
    </Notice>
  }
  <form
    class="beside"
    edits={edit @draft}
    key={id}
    on.submit={
      await Server.claims.correct(id, form)
      router.push("/claims/{id}")
    }
  >
    <div class="stack"><CardFields card={edit @draft}/></div>
    <Workings card={@draft} is_sent={@draft.value() == @details.own.card}>
      <div class="row">
        <button class="primary" disabled={not @details.may_change}>"Send it again"</button>
        <button type="button" on.click={router.push("/claims/{id}")}>"Cancel"</button>
      </div>
    </Workings>
  </form>
}

fn possible_age(card: Draft<Card>) -> Int? {
  age = try age_on(try card.date.value(), card.birth_year.value())
  if is_possible_age(age) { age } else { none }
}

// What follows from the card so far, which `is_sent` if the secretary has it just as it is.
// `children` are the form's buttons.
view Workings(card: Draft<Card>, is_sent: Bool, children: view()) {
  live snatches = card.snatch.value()
  live jerks = card.clean_and_jerk.value()
  live bests = Bests { snatch: @snatches?.best(), clean_and_jerk: @jerks?.best() }
  live age = possible_age(card)

  <aside class="stack workings" aria-label="What the card comes to">
    <Figure number="3.1" caption="The bar at the heaviest good lift.">
      category = card.category.value() else :men
      heaviest = [@bests.snatch, @bests.clean_and_jerk].filter_map(it => it).max()
      <Barbell category={category} kilos={heaviest} has_key={false}/>
    </Figure>
    <div class="stack" aria-live="polite">
      <p class="groups">
        if @age is some(years) {
          "At age {years}, this counts in {locale.list(groups_for(years).map(it => Text(it.label)))}."
        } else if card.birth_year.text().is_blank() {
          "Without a year of birth, only Open counts."
        } else {
          "To find the age groups, enter the date and a year of birth that gives an age from 10 to 100."
        }
      </p>
      if card.category.value() is some(category) and card.bodyweight.value() is some(bodyweight) {
        weight_class = class_for(category, bodyweight)
        <h3 class="class-name">"Class: {weight_class.label()}"</h3>
        if card.date.value() is some(date) and @snatches is not none and @jerks is not none {
          <StakeLists
            weight_class={weight_class}
            groups={groups_for(@age)}
            date={date}
            bests={@bests}
            is_sent={is_sent}
          />
        } else {
          <p class="muted">
            "Add the date and all six attempts, in the order that the bar rose, to see which records are at stake."
          </p>
        }
      } else {
        <p class="muted">"Choose a category and enter the bodyweight, to find the class."</p>
      }
    </div>
    children()
  </aside>
}
