// The weight classes. Each has its own three records.

pub table Category | label: Str {
  women            | "Women"
  men              | "Men"
}

pub type Hundredths = Decimal(2)

pub type Bodyweight = Hundredths
  where 25.00 <= it <= 250.00, "Enter a bodyweight from 25 to 250 kg, such as 68.45."

// A class is for those who weigh more than `over` kilograms, and no more than `up_to`.
pub table WeightClass | category: Category | over: Int | up_to: Int? {
  women_49            | :women             | 0         | 49
  women_53            | :women             | 49        | 53
  women_57            | :women             | 53        | 57
  women_61            | :women             | 57        | 61
  women_69            | :women             | 61        | 69
  women_77            | :women             | 69        | 77
  women_86            | :women             | 77        | 86
  women_over_86       | :women             | 86        | none
  men_60              | :men               | 0         | 60
  men_65              | :men               | 60        | 65
  men_70              | :men               | 65        | 70
  men_75              | :men               | 70        | 75
  men_85              | :men               | 75        | 85
  men_95              | :men               | 85        | 95
  men_110             | :men               | 95        | 110
  men_over_110        | :men               | 110       | none
}

fn WeightClass.admits(self, category: Category, bodyweight: Bodyweight) -> Bool {
  @category == category
    and bodyweight.units > @over * 100
    and (if @up_to is some(limit) { bodyweight.units <= limit * 100 } else { true })
}

pub fn class_for(category: Category, bodyweight: Bodyweight) -> WeightClass {
  // Every lifter fits just one class, so the table has no gap and no overlap.
  claim every other: WeightClass { other.admits(category, bodyweight) == (other == result) }

  WeightClass.all.first_where(it => it.admits(category, bodyweight))
    else panic("each category's last class has no limit")
}

// As in "69 kg" or "+86 kg".
pub fn WeightClass.limit_label(self) -> Text {
  if @up_to is some(limit) { "{limit} kg" } else { "+{@over} kg" }
}

// As in "Women's 69 kg".
pub fn WeightClass.label(self) -> Text { "{@category.label}'s {@limit_label()}" }
