// Records as everyone may see them, and what a claim would do to one.
import fields
import time
import ./card { Card, Lift }
import ./groups { AgeGroup, Division }

// One step in a record's history. No two steps of a record weigh the same.
pub data Step { key kilos: Int, date: time.Date, lifter: Text, club: Text, meet: Text }

pub Step is fields.Fields

// The steps are oldest first, so the last is today's record.
pub data History { group: AgeGroup, key lift: Lift, steps: List<Step> }

// The three histories of one division.
pub data DivisionHistories { division: Division, histories: List<History> }

// What one lift of a claim means for one group's record. `others` is the history without that
// claim, and `displaced` are the steps of it that can't stand beside the claim.
pub data Stake {
  group: AgeGroup,
  lift: Lift,
  date: time.Date,
  kilos: Int?,
  others: List<Step>,
  sets_record: Bool,
  displaced: List<Step>,
}

// The record as it stood at the end of the claim's day, or none if it was vacant.
pub fn Stake.standing(self) -> Step? { @others.last_where(step => step.date <= @date) }

// Whether the record of the claim's own day weighs the same, so that the time of sending settles
// it.
pub fn Stake.is_tie(self) -> Bool {
  @standing() is some(step) and step.date == @date and step.kilos == @kilos
}

// The first later step that's heavier than the claim.
pub fn Stake.broken_by(self) -> Step? {
  @others.first_where(step => step.date > @date and not @displaced.has(step))
}

// Whether each record that `stakes` would cancel is one that `shown` would.
pub fn cancels_only(stakes: [Stake], shown: [Stake]) -> Bool {
  stakes.all(stake => stake.displaced.all(step => {
    shown.any(it => it.group == stake.group and it.lift == stake.lift and it.displaced.has(step))
  }))
}

// What's at stake for a claim that isn't approved. One that's sent now would lose any tie.
pub fn History.stake_for(self, date: time.Date, kilos: Int?, wins_tie: Bool = false) -> Stake {
  var stake = Stake {
    group: @group,
    lift: @lift,
    date,
    kilos,
    others: @steps,
    sets_record: false,
    displaced: [],
  }

  if kilos is some(lifted)
      and (lifted > (stake.standing()?.kilos else 0) or (wins_tie and stake.is_tie())) {
    stake.sets_record = true
    stake.displaced = @steps.filter(step => step.date >= date and step.kilos <= lifted)
  }

  stake
}

// The histories that a card competes in, in the order of its groups.
fn histories_for(card: Card, all: [DivisionHistories]) -> List<DivisionHistories> {
  card.divisions().flat_map(division => all.filter(it => it.division == division))
}

// A waiting claim's stakes, as its review has them. `sets` are the records that the server says it
// would set, since the histories don't show who wins a tie.
pub fn stakes_for(card: Card, sets: [(AgeGroup, Lift)], all: [DivisionHistories]) -> List<Stake> {
  histories_for(card, all).flat_map(it => it.histories.map(history => {
    wins_tie = sets.has((history.group, history.lift))
    history.stake_for(card.date, card.bests().kilos(history.lift), wins_tie: wins_tie)
  }))
}
