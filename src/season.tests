// Plays long seasons of claims and decisions on the real server, and compares it after each step
// with the paper book in paper_book.tests.
import calls { Edit, Seen }
import random
import server/scenarios { TestClient, anonymous, kill, start, wait }
import ../share/card { BirthYear, Card, Lift, card_for }
import ../share/cases { Case }
import ../share/classes { WeightClass }
import ../share/groups { AgeGroup }
import ../share/status { Status }
import ./account { joined, signed_in }
import ./claims
import ./desk { seen_by }
import ./main { play }
import ./paper_book { Entry, PaperBook }
import ./people { id_of, invited }
import ./recalls
import ./records
import ./trays { listed_cases }

with scenarios

const secretary_names: [Str] = ["Records secretary", "moira"]
const coach_names: [Str] = ["ann", "bo"]
const contested: [WeightClass] = [:women_69, :women_77]

// In 2025 these are Youth, Youth and Junior, Junior, two neighboring Masters bands and only Open.
const birth_years: [BirthYear?] = [2011, 2009, 2009, 2007, 1986, 1985, 1999, none]
const age_groups: [AgeGroup] = [:youth, :junior, :masters_35, :masters_40]

type Season {
  secretaries: List<TestClient>,
  coaches: List<TestClient>,
  rng: random.Rng,
  paper: PaperBook = PaperBook {},

  // Screens that a secretary has left open, and may press a button on at any time.
  open_screens: List<Seen<Case>> = [],
  step: Int = 0,
}

test "the server agrees with a paper book through a long season" (seed: u64) {
  set_time_limit(5m)
  play(() => {
    var season = Season {
      secretaries: [signed_in("admin"), invited("moira", :secretary).0],
      coaches: coach_names.map(name => joined(name)),
      rng: random.new(seed),
    }

    for _ in 0..80 {
      season.take_step()
      season.check_records(:open)
      season.check_records(age_groups[season.step % age_groups.size])
      season.check_recalls()
      season.check_rivals()
      season.check_tray()
    }

    for group in AgeGroup.all { season.check_records(group) }
    season.check_claims()
  })
}

fn Season.take_step(edit self) {
  @step += 1
  wait(1s)
  if @paper.entries.size < 6 { return @send() }
  entry = copy @paper.entries[@rng.below(@paper.entries.size)]
  match @rng.below(23) {
    0 | 1 => @send()
    2 | 3 => @correct(entry)
    4 => @take_back(entry)
    5 | 6 => @open_screens.push(seen_by(@secretaries[0], entry.id))
    7 | 8 => if @open_screens.pop() is some(seen) { @decide(seen) }
    9 | 10 => @tick_off()
    11 => {
      kill()
      start([])
    }
    12 => @clear()
    13 | 14 => @approve_from_list()
    else => @decide(seen_by(@secretaries[0], entry.id))
  }
}

// There are few days and weights, so that ties and cancellations are common.
fn Season.any_card(edit self) -> Card {
  snatch = [0, 80, 81, 82, 83][@rng.below(5)]
  clean_and_jerk = [100, 101, 102, 0][@rng.below(if snatch == 0 { 3 } else { 4 })]
  Card {
    ..card_for("Lifter {@step}", "2025-05-1{@rng.below(4)}", snatch, clean_and_jerk),
    club: "Club {@step}",
    meet: "Meet {@step}",
    bodyweight: if @rng.below(5) == 0 { 69.01 } else { 69.00 },
    birth_year: birth_years[@rng.below(birth_years.size)],
  }
}

fn Season.send(edit self) {
  (coach, card) = (@rng.below(2), @any_card())
  @paper.send(@coaches[coach].send(Server.claims.send(card)), coach, card)
}

fn Season.correct(edit self, entry: Entry) {
  card = match @rng.below(4) {
    0 => copy entry.card
    1 => Card { ..entry.card, birth_year: @any_card().birth_year }
    else => @any_card()
  }

  reply =
    @coaches[entry.coach].post_call(Server.claims.correct(entry.id, Edit.of(entry.card, card)))
  expect reply.status() == if entry.is_frozen() { 403 } else { 200 }
  if not entry.is_frozen() { @paper.correct(entry.id, card) }
}

fn Season.take_back(edit self, entry: Entry) {
  coach = copy @coaches[entry.coach]
  seen = Seen.of(coach.send(Server.claims.details(entry.id)).own)
  expect coach.post_call(Server.claims.take_back(seen)).status()
    == if entry.is_frozen() { 403 } else { 200 }
  if entry.is_frozen() { return }
  @paper.take_back(entry.id)
  @open_screens.retain(it => it.value.id != entry.id)
}

// A coach is disabled and cleared, and then comes back with a new claim.
fn Season.clear(edit self) {
  coach = @rng.below(2)
  id = id_of(@secretaries[0], coach_names[coach])
  junk = @paper.clear(coach)
  @secretaries[0].send(Server.people.set_disabled(id, true))
  @secretaries[1].send(Server.people.clear_claims(id, junk.size))
  @secretaries[0].send(Server.people.set_disabled(id, false))
  @open_screens.retain(it => not junk.has(it.value.id))
  @coaches[coach] = signed_in(coach_names[coach])
  @send()
}

fn Season.tick_off(edit self) {
  listed = @secretaries[0].send(Server.recalls.list())
  if listed.is_empty() { return }
  it = listed[@rng.below(listed.size)]
  @secretaries[1].send(
    Server.recalls.set_returned(it.claim_id, it.group, it.lift, it.since, not it.is_returned)
  )
  @paper.set_returned(it.claim_id, it.group, it.lift, not it.is_returned)
  @check_claims()
}

// Takes what a row's button would send, which must be just what its review would. She presses it
// now, or leaves the list open.
fn Season.approve_from_list(edit self) {
  cases = listed_cases(@secretaries[0])
  expect cases == cases.map(it => seen_by(@secretaries[0], it.id).value)
  if cases.is_empty() { return }
  seen = Seen.of(cases[@rng.below(cases.size)])
  if @rng.below(4) == 0 { @open_screens.push(seen) } else { @decide(seen) }
}

// Presses one of the buttons that a screen offers. If that's accepted, however old the screen is,
// the paper book has to change just as the screen said.
fn Season.decide(edit self, seen: Seen<Case>) {
  (case, who, reason) = (copy seen.value, @rng.below(2), "Reason {@step}")
  (status, call) = if case.status is :approved {
    (Status.withdrawn, Server.desk.withdraw(seen, reason))
  } else if case.status is :waiting and @rng.below(4) == 0 {
    (Status.declined, Server.desk.decline(seen, reason))
  } else {
    (Status.approved, Server.desk.approve(seen))
  }

  if seen_by(@secretaries[who], case.id).value != case {
    expect @secretaries[who].send(call) fails e and e.code == "changed_elsewhere"
    return
  }

  @secretaries[who].send(call)
  before = copy @paper
  @paper.decide(
    case.id,
    status,
    secretary_names[who],
    if status is :approved { "" } else { reason },
  )
  if status is :approved { check_preview(case, before, @paper) }
  if status is :withdrawn { check_preview(case, @paper, before) }
}

fn check_preview(case: Case, without_claim: PaperBook, with_claim: PaperBook) {
  class = paper_book.class_of(case.card)
  expect case.stakes.map(it => (it.group, it.lift)) == paper_book.records_of(case.card)
  for stake in case.stakes {
    others = without_claim.steps(class, stake.group, stake.lift)
    steps = with_claim.steps(class, stake.group, stake.lift)
    expect stake.others == others
    expect stake.displaced == others.filter(it => not steps.has(it))
    expect stake.sets_record == steps.any(it => it.lifter == case.card.lifter)
    expect stake.date == case.card.date
      and stake.kilos == paper_book.kilos_of(case.card, stake.lift)
  }
}

fn Season.check_records(self, group: AgeGroup) {
  overview = anonymous().send(Server.records.overview(group: group))
  for class in contested {
    expected = Lift.all.map(lift => @paper.steps(class, group, lift))
    histories = anonymous().send(Server.records.histories(class, group: group))
    expect histories.map(it => it.lift) == Lift.all and histories.map(it => it.steps) == expected

    today = overview.classes[Int(class)]
    expect today.class == class
    expect [today.snatch, today.clean_and_jerk, today.total] == expected.map(it => it.last())
  }
}

fn Season.check_recalls(self) {
  listed = @secretaries[0].send(Server.recalls.list())
  expected = @paper.recalled()
  expect listed.size == expected.size
  for certificate in expected {
    (entry, group, lift) = (@paper.entry(certificate.id), certificate.group, certificate.lift)
    found =
      listed.first_where(it => it.claim_id == entry.id and it.group == group and it.lift == lift)
    expect found?.step == entry.step(lift) and found?.class == paper_book.class_of(entry.card)
    expect found?.is_returned == certificate.is_returned
    expect found?.claimant == coach_names[entry.coach]
    expect found?.cause
      == if entry.status is :approved {
        recalls.Cause.beaten(@paper.record_on_day_of(entry, group, lift))
      } else {
        recalls.Cause.approval_withdrawn
      }
  }

  expect @secretaries[0].send(Server.trays.workload()) == trays.Workload {
    claims: @paper.entries.count(it => it.status is :waiting),
    recalls: expected.count(it => not it.is_returned),
  }
}

fn Season.check_rivals(edit self) {
  entry = copy @paper.entries[@rng.below(@paper.entries.size)]
  warned_of = @secretaries[0].send(Server.desk.review(entry.id)).rivals
  expect warned_of.map(it => it.id).sorted() == @paper.rivals(entry).sorted()
}

fn Season.check_tray(edit self) {
  status = Status.all[@rng.below(Status.all.size)]
  rows = @secretaries[0].send(Server.trays.tray(status)).rows
  expected = @paper.entries.filter(it => it.status == status).sorted_by(it => it.card.date)
  expect rows.map(it => (it.id, (it.sets, it.displaces)))
    == expected.map(it => (it.id, @paper.effect(it)))
  if status is :waiting {
    expect rows.map(it => it.waiting?.warnings.value.has_rival == true)
      == expected.map(it => not @paper.rivals(it).is_empty())
  }
}

fn Season.check_claims(self) {
  for number, coach in @coaches {
    own = @paper.entries.filter(it => it.coach == number)
    expect coach.send(Server.claims.mine()).map(it => it.id) == own.reversed().map(it => it.id)
    for entry in own {
      details = coach.send(Server.claims.details(entry.id))
      expect details.own.card == entry.card and details.own.status == entry.status
      expect details.decisions.map(it => (it.status, it.by, it.reason)) == entry.decisions
      expect details.standings == paper_book.records_of(entry.card).map(((group, lift)) => {
        claims.LiftStanding { group, lift, standing: @paper.standing(entry, group, lift) }
      })
    }
  }
}
