// One claim, for its claimant.
import calls
import router
import widgets/dialog
import ../../share/card { record_name }
import ../../share/status { Standing, Status }
import ../../src/claims { ClaimDetails, OwnClaim }
import ./group_links { certificate_address }
import ./layout { Layout }
import ./manual { Chapter, Heading, Notice, date_text }
import ./scoresheet { BestBars, Logbook, Scoresheet, StatusStamp }
import ./stakes { StakeLists }

view ClaimScreen(id: Text) at "/claims/{id}" in Layout {
  live details = await Server.claims.details(id)
  live card = @details.own.card
  live status = @details.own.status

  <Chapter number={4} title={@card.lifter} lead="{@card.meet}, {date_text(@card.date)}">
    <StatusStamp status={@status}/>
    if @details.may_change { <ChangeButtons own={@details.own}/> }
  </Chapter>
  <StatusNotice status={@status} reason={@details.decisions.last()?.reason else ""}/>
  <div class="beside">
    <section class="stack">
      <Heading number={1} title="The card"/>
      <Scoresheet card={@card}/>
      <BestBars number="4.1" card={@card}/>
      <Logbook details={@details}/>
    </section>
    <section class="stack">
      if @status.was_ever_approved() {
        <Heading number={2} title="Records"/>
        <Standings details={@details}/>
      } else {
        <Heading number={2} title="If it's approved"/>
        <StakeLists
          weight_class={@card.weight_class()}
          groups={@card.groups()}
          date={@card.date}
          bests={@card.bests()}
          is_sent={true}
        />
      }
      <a href="/records/{@card.weight_class().name}">"See this class's history"</a>
    </section>
  </div>
}

view StatusNotice(status: Status, reason: Str) {
  match status {
    :waiting => <Notice severity={:note}>
      "The secretary hasn't decided yet. Only you and she can see this claim."
    </Notice>
    :declined => <Notice severity={:caution}>
      <p>"The secretary declined this claim: {reason}"</p>
      <p>"You can correct it and send it again."</p>
    </Notice>
    :withdrawn => <Notice severity={:warning}>
      "The secretary withdrew her approval: {reason}"
    </Notice>
    :approved => {}
  }
}

view ChangeButtons(own: OwnClaim) {
  live decision = calls.deciding_on(own)

  <a class="button" href="/claims/{own.id}/correct">"Correct"</a>
  <button
    on.click={
      if await dialog.confirm(
        "Take this claim back?",
        detail: "Its card will be deleted.",
        accept: "Delete the claim",
        is_destructive: true,
      ) {
        await Server.claims.take_back(@decision.seen)
        router.replace("/claims")
      }
    }
  >
    "Take back"
  </button>
}

view Standings(details: ClaimDetails) {
  <ul class="stakes">
    for it in details.standings key (it.group, it.lift) {
      kilos = details.own.card.bests().kilos(it.lift) else continue
      <li>
        <h4>"{record_name(it.group, it.lift)}, {kilos} kg"</h4>
        <span class="stamp is-{it.standing.name}">{it.standing.label}</span>
        <p>
          if it.standing.has_certificate {
            <a href={certificate_address(details.own.id, it.group, it.lift)}>
              "Certificate for the {record_name(it.group, it.lift)}"
            </a>
          } else {
            "{why_no_certificate(it.standing, details.own.status)}"
          }
        </p>
      </li>
    }
  </ul>
}

table why_no_certificate(standing: Standing, status: Status) -> Str {
  :recalled | :approved => "A lift that came first was at least as heavy, so please return the certificate."
  :recalled | _         => "The certificate is void, so please return it."
  :returned | _         => "The certificate is void, and the secretary has it back."
  _         | :approved => "The record was already at least this heavy that day."
  _         | _         => "This lift doesn't count."
}
