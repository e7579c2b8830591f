// The addresses of each age group's records and certificates. Open's name no group.
import ../../share/card { Lift }
import ../../share/classes { WeightClass }
import ../../share/groups { AgeGroup }

pub fn records_address(group: AgeGroup) -> Href {
  if group is :open { "/" } else { "/?group={group.name}" }
}

pub fn class_address(class: WeightClass, group: AgeGroup) -> Href {
  if group is :open { "/records/{class.name}" } else { "/records/{class.name}?group={group.name}" }
}

pub fn certificate_address(id: Str, group: AgeGroup, lift: Lift) -> Href {
  if group is :open { return "/claims/{id}/certificates/{lift.name}" }
  "/claims/{id}/certificates/{lift.name}?group={group.name}"
}

// Each link leads to this class in another group, or else to all of that group's records.
pub view GroupLinks(chosen: AgeGroup?, weight_class: WeightClass?) {
  <nav class="class-tabs group-tabs" aria-label="Age groups">
    for group in AgeGroup.all {
      if group is :masters_35 { <span aria-hidden="true">"Masters"</span> }
      <a
        href={
          if weight_class is some(class) {
            class_address(class, group)
          } else {
            records_address(group)
          }
        }
        aria-label={group.label}
        aria-current={if group == chosen { "page" }}
      >
        {group.label.strip_prefix("Masters ") else group.label}
      </a>
    }
  </nav>
}
