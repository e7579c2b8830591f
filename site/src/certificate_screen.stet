// A record's certificate, to print.
import ../../share/card { Card, Lift }
import ../../share/groups { AgeGroup }
import ../../src/claims { SignedDecision }
import ./barbell { Barbell }
import ./layout { Layout }
import ./manual { Notice, date_text, moment_text }

view CertificateScreen(
  id: Text,
  lift: Lift,
  group: AgeGroup = :open,
) at "/claims/{id}/certificates/{lift}" in Layout {
  live details = await Server.claims.details(id)
  live is_valid = @details.standings.any(
    it => it.group == group and it.lift == lift and it.standing.has_certificate
  )

  <title>"Certificate"</title>
  <div class="row screen-only">
    <a href="/claims/{id}">"Back to the claim"</a>
    if @is_valid {
      <button class="primary end" on.click={Window.print()}>"Print"</button>
    }
  </div>
  if @is_valid
      and @details.own.card.bests().kilos(lift) is some(kilos)
      and @details.decisions.last() is some(approval) {
    <Certificate
      card={@details.own.card}
      group={group}
      lift={lift}
      kilos={kilos}
      approval={approval}
    />
  } else {
    <Notice severity={:warning}>
      "This {lift.noun} isn't a record in {group.label}, so it has no certificate."
    </Notice>
  }
}

// A certificate is for showing to people, so it leaves out the bodyweight, the year of birth and
// the age.
view Certificate(card: Card, group: AgeGroup, lift: Lift, kilos: Int, approval: SignedDecision) {
  live bests = card.bests()

  <article class="certificate">
    <h1>"Certificate of regional record"</h1>
    <p>"This is to certify that"</p>
    <h2>{card.lifter}</h2>
    <p>
      "set the {card.weight_class().label().lower_ascii()} {group.label} record in the {lift.noun} with {kilos} kg, at {card.meet} on {date_text(card.date)}."
    </p>
    <div class="bars">
      if lift is not :clean_and_jerk {
        <Barbell category={card.category} kilos={@bests.snatch} has_key={false}/>
      }
      if lift is not :snatch {
        <Barbell category={card.category} kilos={@bests.clean_and_jerk} has_key={false}/>
      }
    </div>
    <footer>"Approved by {approval.by} on {moment_text(approval.at)}"</footer>
  </article>
}
