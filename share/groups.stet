// The age groups. Each has its own three records in every weight class.
import ./classes { WeightClass }

// A group is for the ages from `youngest` through `oldest`.
pub table AgeGroup | label: Str      | youngest: Int? | oldest: Int? {
  open             | "Open"          | none           | none
  youth            | "Youth"         | 13             | 17
  junior           | "Junior"        | 15             | 20
  masters_35       | "Masters 35–39" | 35             | 39
  masters_40       | "Masters 40–44" | 40             | 44
  masters_45       | "Masters 45–49" | 45             | 49
  masters_50       | "Masters 50–54" | 50             | 54
  masters_55       | "Masters 55–59" | 55             | 59
  masters_60       | "Masters 60–64" | 60             | 64
  masters_65       | "Masters 65–69" | 65             | 69
  masters_70       | "Masters 70–74" | 70             | 74
  masters_75       | "Masters 75–79" | 75             | 79
  masters_80       | "Masters 80+"   | 80             | none
}

// One class of one age group, which has three records.
pub data Division { class: WeightClass, group: AgeGroup }

fn AgeGroup.admits(self, age: Int?) -> Bool {
  youngest = @youngest else return true
  years = age else return false
  years >= youngest and (if @oldest is some(oldest) { years <= oldest } else { true })
}

// The groups that a lift counts in, with Open first. Its age is none if the card has no year.
pub fn groups_for(age: Int?) -> List<AgeGroup> {
  claim every group: AgeGroup { result.has(group) == group.is_for(age) }

  AgeGroup.all.filter(it => it.admits(age))
}

// The same rule, without the table's ages.
pub spec fn AgeGroup.is_for(self, age: Int?) -> Bool {
  years = age else return self is :open
  match self {
    :open => true
    :youth => 13 <= years <= 17
    :junior => 15 <= years <= 20
    :masters_80 => years >= 80
    else => years / 5 == 7 + Int(self) - Int(AgeGroup.masters_35)
  }
}

pub fn is_possible_age(age: Int) -> Bool { 10 <= age <= 100 }
