// Records as everyone may see them, and what a claim would do to one.
import fields
import time
import ./card { Lift }
import ./groups { AgeGroup }

// One step in a record's history. No two steps of a record weigh the same.
pub data Step { key kilos: Int, date: time.Date, lifter: Text, club: Text, meet: Text }

pub Step is fields.Fields

// The steps are oldest first, so the last is today's record.
pub data History { group: AgeGroup, key lift: Lift, steps: List<Step> }

// What one lift of a claim means for one group's record. `others` is the history without that
// claim, and `displaced` are the steps of it that can't stand beside the claim.
pub data Stake {
  group: AgeGroup,
  lift: Lift,
  date: time.Date,
  kilos: Int?,
  others: List<Step>,
  sets_record: Bool,
  displaced: List<Step>,
}

// The record as it stood at the end of the claim's day, or none if it was vacant.
pub fn Stake.standing(self) -> Step? { @others.last_where(step => step.date <= @date) }

// Whether the record of the claim's own day weighs the same, so that the time of sending settles
// it.
pub fn Stake.is_tie(self) -> Bool {
  @standing() is some(step) and step.date == @date and step.kilos == @kilos
}

// The first later step that's heavier than the claim.
pub fn Stake.broken_by(self) -> Step? {
  @others.first_where(step => step.date > @date and not @displaced.has(step))
}

// What's at stake for a claim that's sent now, and so would lose any tie.
pub fn History.stake_for(self, date: time.Date, kilos: Int?) -> Stake {
  var stake = Stake {
    group: @group,
    lift: @lift,
    date,
    kilos,
    others: @steps,
    sets_record: false,
    displaced: [],
  }

  if kilos is some(lifted) and lifted > (stake.standing()?.kilos else 0) {
    stake.sets_record = true
    stake.displaced = @steps.filter(step => step.date >= date and step.kilos <= lifted)
  }

  stake
}
