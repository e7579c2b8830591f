// The age groups. Each has its own three records in every weight class.
import ./classes { WeightClass }

pub table AgeGroup | label: Str {
  open             | "Open"
  youth            | "Youth"
  junior           | "Junior"
  masters_35       | "Masters 35–39"
  masters_40       | "Masters 40–44"
  masters_45       | "Masters 45–49"
  masters_50       | "Masters 50–54"
  masters_55       | "Masters 55–59"
  masters_60       | "Masters 60–64"
  masters_65       | "Masters 65–69"
  masters_70       | "Masters 70–74"
  masters_75       | "Masters 75–79"
  masters_80       | "Masters 80+"
}

// One class of one age group, which has three records.
pub data Division { class: WeightClass, group: AgeGroup }

// The groups that a lift counts in, with Open first. Its age is none if the card has no year. This
// has no loop, since the proof of `State.invariants` couldn't follow one.
pub fn groups_for(age: Int?) -> List<AgeGroup> {
  claim every group: AgeGroup { result.has(group) == group.is_for(age) }

  // No age costs a lift its place in Open, and a Masters lift competes in no other band.
  claim result.first() == :open and result.size <= if (age else 0) >= 35 { 2 } else { 3 }

  years = age else return [:open]
  if years >= 80 { return [:open, :masters_80] }
  match years {
    13..=14 => [:open, :youth]
    15..=17 => [:open, :youth, :junior]
    18..=20 => [:open, :junior]
    35..=39 => [:open, :masters_35]
    40..=44 => [:open, :masters_40]
    45..=49 => [:open, :masters_45]
    50..=54 => [:open, :masters_50]
    55..=59 => [:open, :masters_55]
    60..=64 => [:open, :masters_60]
    65..=69 => [:open, :masters_65]
    70..=74 => [:open, :masters_70]
    75..=79 => [:open, :masters_75]
    else => [:open]
  }
}

// The same rule, group by group.
pub spec fn AgeGroup.is_for(self, age: Int?) -> Bool {
  years = age else return self is :open
  match self {
    :open => true
    :youth => 13 <= years <= 17
    :junior => 15 <= years <= 20
    :masters_80 => years >= 80
    else => years / 5 == 7 + Int(self) - Int(AgeGroup.masters_35)
  }
}

pub fn is_possible_age(age: Int) -> Bool { 10 <= age <= 100 }
