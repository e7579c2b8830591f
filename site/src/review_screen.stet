// The secretary's private check of one claim against the records of its day.
import widgets/tabs
import ../../share/groups { AgeGroup }
import ../../share/steps { Stake }
import ../../src/claims
import ../../src/desk { Related }
import ./decision_panel { DecisionPanel }
import ./layout { Layout }
import ./manual { Chapter, Figure, Heading, Notice, date_text }
import ./scoresheet { BestBars, Logbook, Scoresheet, StatusStamp }
import ./staircase { StaircaseKey, StaircaseWithClaim }
import ./stakes { comparison }

view ReviewScreen(id: Text) at "/desk/{id}" in Layout {
  live review = await Server.desk.review(id)
  live details = await Server.claims.details(id)
  live card = @review.case.card

  <Chapter
    number={5}
    title={@card.lifter}
    lead="{@card.weight_class().label()}, claimed by {@details.claimant}"
  >
    <StatusStamp status={@review.case.status}/>
    if @review.next_waiting is some(next) {
      <a class="button" href="/desk/{next}">"Next waiting claim"</a>
    }
  </Chapter>
  <div class="beside review">
    <div class="stack">
      <Heading number={1} title="Check the card"/>
      <Scoresheet card={@card}/>
      <RelatedClaims claims={@review.duplicates}>
        "This lifter has another claim for the same day, so it may be a duplicate."
      </RelatedClaims>
      <RelatedClaims claims={@review.other_years} shows_year={true}>
        "This lifter has another claim that gives a different year of birth."
      </RelatedClaims>

      <Heading number={2} title="Check the records of that day"/>
      <Staircases key={@card.groups()} groups={@card.groups()} stakes={@review.case.stakes}/>
    </div>
    <div class="stack workings">
      <Heading number={3} title="Decide"/>
      <RelatedClaims claims={@review.rivals}>
        "Another waiting claim would beat this one. Deciding that first may save you a recall."
      </RelatedClaims>
      <DecisionPanel case={@review.case} is_held_up_by_sample={@review.is_held_up_by_sample}/>
      <Logbook details={@details}/>
      if @details.standings.any(it => it.standing.has_certificate) {
        <a href="/claims/{id}">"Open this claim's certificates"</a>
      }
      <BestBars number="5.4" card={@card}/>
    </div>
  </div>
}

// Shows one group at a time, beginning with the first in which there's something to see.
view Staircases(groups: List<AgeGroup>, stakes: List<Stake>) {
  var group = stakes.first_where(it => it.sets_record)?.group else AgeGroup.open

  <tabs.Tabs
    id="groups"
    aria-label="Age groups"
    items={groups}
    selected={@group}
    on.select={@group = value}
  >
    view label(tab) { "{tab.label}" }
  </tabs.Tabs>
  <tabs.Panel id="groups" class="stack">
    <StaircaseKey/>
    for stake in stakes if stake.group == @group key (stake.group, stake.lift) {
      <StakeFigure number="5.{Int(stake.lift) + 1}" stake={stake}/>
    }
  </tabs.Panel>
}

view StakeFigure(number: Str, stake: Stake) {
  <div data-lift={stake.lift.name}>
    if stake.kilos is some(kilos) {
      <Figure number={number} caption="{stake.lift.label}, {kilos} kg. {comparison(stake)}">
        <StaircaseWithClaim stake={stake} kilos={kilos}/>
      </Figure>
    } else {
      <p class="muted">{comparison(stake)}</p>
    }
  </div>
}

view RelatedClaims(claims: List<Related>, shows_year: Bool = false, children: view()) {
  if not claims.is_empty() {
    <Notice severity={:caution}>
      <p>children()</p>
      for other in claims {
        <p>
          <a href="/desk/{other.id}">
            "{other.lifter}, {date_text(other.date)} ({other.status.name})"
            if shows_year and other.birth_year is some(year) { ", born {year}" }
          </a>
        </p>
      }
    </Notice>
  }
}
