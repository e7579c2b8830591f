// The record book as a secretary would keep it on paper, for season.tests to compare the server
// with. It's written from NOTES.md, and must call none of the code that it checks.
import ../share/card { Attempts, Card, Lift }
import ../share/classes { WeightClass }
import ../share/groups { AgeGroup }
import ../share/status { Standing, Status }
import ../share/steps { Step }

// Each decision has its status, the secretary's name and the reason.
pub data Entry {
  id: Text,
  coach: Int,
  card: Card,
  status: Status = :waiting,
  decisions: List<(Status, Text, Text)> = [],
}

pub data Certificate { id: Text, group: AgeGroup, lift: Lift, is_returned: Bool = false }

pub data PaperBook {
  entries: List<Entry> = [],       // In the order that they were sent.
  issued: List<Certificate> = [],  // One for each lift that has ever been a record.
}

// The seasons have only these two classes.
pub fn class_of(card: Card) -> WeightClass {
  if card.bodyweight <= 69.00 { :women_69 } else { :women_77 }
}

fn groups_of(card: Card) -> List<AgeGroup> {
  var groups: List<AgeGroup> = [:open]
  age = card.date.year - (card.birth_year else return groups)
  if age is 13..=17 { groups.push(:youth) }
  if age is 15..=20 { groups.push(:junior) }
  if age >= 35 {
    groups.push(AgeGroup.from_name("masters_{min(age - age % 5, 80)}") else panic("that's a band"))
  }

  groups
}

pub fn records_of(card: Card) -> List<(AgeGroup, Lift)> {
  groups_of(card).flat_map(group => Lift.all.map(lift => (group, lift)))
}

fn best(attempts: Attempts) -> Int? {
  all = [attempts.first, attempts.second, attempts.third]
  all.filter(it => it.outcome is :good).map(it => Int(it.kilos)).max()
}

pub fn kilos_of(card: Card, lift: Lift) -> Int? {
  match lift {
    :snatch => best(card.snatch)
    :clean_and_jerk => best(card.clean_and_jerk)
    :total => (try best(card.snatch)) + (try best(card.clean_and_jerk))
  }
}

pub fn Entry.is_frozen(self) -> Bool { @decisions.any(it => it.0 is :approved) }

pub fn Entry.step(self, lift: Lift) -> Step {
  kilos = kilos_of(@card, lift) else panic("only a good lift is a step")
  Step { kilos, date: @card.date, lifter: @card.lifter, club: @card.club, meet: @card.meet }
}

fn PaperBook.position(self, id: Str) -> Int {
  @entries.find_where(it => it.id == id) else panic("there's no such entry")
}

pub fn PaperBook.entry(self, id: Str) -> Entry { @entries[@position(id)] }

// Goes through the calendar, and takes the first of each day's heaviest if it breaks the record.
fn PaperBook.holders(self, class: WeightClass, group: AgeGroup, lift: Lift) -> List<Entry> {
  approved = @entries.filter(
    it => it.status is :approved and class_of(it.card) == class and groups_of(it.card).has(group)
  )
  var holders = List<Entry>(), record = 0
  for day in approved.map(it => it.card.date).sorted() {
    that_day = approved.filter(it => it.card.date == day)
    heaviest = that_day.filter_map(it => kilos_of(it.card, lift)).max() else continue
    if heaviest > record {
      holders.push(that_day.filter(it => kilos_of(it.card, lift) == heaviest)[0])
      record = heaviest
    }
  }

  holders
}

pub fn PaperBook.steps(self, class: WeightClass, group: AgeGroup, lift: Lift) -> List<Step> {
  @holders(class, group, lift).map(it => it.step(lift))
}

pub fn PaperBook.record_on_day_of(self, entry: Entry, group: AgeGroup, lift: Lift) -> Step {
  @steps(class_of(entry.card), group, lift).last_where(it => it.date <= entry.card.date)
    else panic("the record was vacant")
}

fn PaperBook.holds_record(self, id: Str, group: AgeGroup, lift: Lift) -> Bool {
  @holders(class_of(@entry(id).card), group, lift).any(it => it.id == id)
}

pub fn PaperBook.recalled(self) -> List<Certificate> {
  @issued.filter(it => not @holds_record(it.id, it.group, it.lift))
}

pub fn PaperBook.standing(self, entry: Entry, group: AgeGroup, lift: Lift) -> Standing {
  if @holders(class_of(entry.card), group, lift).last()?.id == entry.id { return :current }
  if @holds_record(entry.id, group, lift) { return :former }
  certificate = @issued.first_where(
    it => it.id == entry.id and it.group == group and it.lift == lift
  ) else return :no_record
  if certificate.is_returned { :returned } else { :recalled }
}

fn PaperBook.with_status(self, id: Str, status: Status) -> PaperBook {
  var changed = copy self
  changed.entries[@position(id)].status = status
  changed
}

// How many records a claim's approval sets, and how many it displaces.
pub fn PaperBook.effect(self, entry: Entry) -> (Int, Int) {
  (with_it, without_it) = (@with_status(entry.id, :approved), @with_status(entry.id, :waiting))
  displaces = records_of(entry.card).sum(((group, lift)) => {
    without_it.holders(class_of(entry.card), group, lift)
      .count(it => not with_it.holds_record(it.id, group, lift))
  })

  (
    records_of(entry.card).count(((group, lift)) => with_it.holds_record(entry.id, group, lift)),
    displaces,
  )
}

// The waiting claims whose approval would cost this one a record, if this were approved first.
pub fn PaperBook.rivals(self, entry: Entry) -> List<Text> {
  if entry.status is :approved { return [] }
  first = @with_status(entry.id, :approved)
  @entries.filter(it => it.status is :waiting).map(it => it.id).filter(id => {
    both = first.with_status(id, :approved)
    records_of(entry.card).any(
      ((group, lift)) => first.holds_record(entry.id, group, lift)
        and not both.holds_record(entry.id, group, lift)
    )
  })
}

pub fn PaperBook.send(edit self, id: Str, coach: Int, card: Card) {
  @entries.push(Entry { id, coach, card })
}

pub fn PaperBook.correct(edit self, id: Str, card: Card) {
  position = @position(id)
  @entries[position].status = :waiting
  if card == @entries[position].card { return }
  corrected = Entry { ..@entries.remove(position), card }
  @entries.push(corrected)
}

pub fn PaperBook.take_back(edit self, id: Str) { @entries.retain(it => it.id != id) }

// Returns the ids of the claims that go.
pub fn PaperBook.clear(edit self, coach: Int) -> List<Text> {
  junk = @entries.filter(it => it.coach == coach and not it.is_frozen()).map(it => it.id)
  @entries.retain(it => not junk.has(it.id))
  junk
}

pub fn PaperBook.decide(edit self, id: Str, status: Status, by: Str, reason: Str) {
  position = @position(id)
  @entries[position].status = status
  @entries[position].decisions.push((status, by, reason))

  // Each record that stands now has a good certificate, which is with its holder.
  class = class_of(@entries[position].card)
  for (group, lift) in records_of(@entries[position].card) {
    for holder in @holders(class, group, lift) {
      @issued.retain(it => it.id != holder.id or it.group != group or it.lift != lift)
      @issued.push(Certificate { id: holder.id, group, lift })
    }
  }
}

pub fn PaperBook.set_returned(edit self, id: Str, group: AgeGroup, lift: Lift, is_returned: Bool) {
  for edit it in @issued {
    if it.id == id and it.group == group and it.lift == lift { it.is_returned = is_returned }
  }
}
