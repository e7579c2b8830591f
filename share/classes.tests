test "a class includes its limit, and not a hundredth more" {
  expect class_for(:women, 69.00) == :women_69 and class_for(:women, 69.01) == :women_77
  expect class_for(:men, 110.00) == :men_110 and class_for(:men, 110.01) == :men_over_110
}

test "the lightest and the heaviest lifters have a class" {
  expect class_for(:women, 25.00).label() == "Women's 49 kg"
  expect class_for(:men, 25.00).label() == "Men's 60 kg"
  expect class_for(:women, 250.00).label() == "Women's +86 kg"
}

test "each class ends at the limit that NOTES.md gives it" {
  (category, limits) = each(
    (Category.women, [49, 53, 57, 61, 69, 77, 86]),
    (Category.men, [60, 65, 70, 75, 85, 95, 110]),
  )

  for position, limit in limits {
    next = if limits.get(position + 1) is some(heavier) { "{heavier} kg" } else { "+{limit} kg" }
    expect class_for(category, Hundredths.units(limit * 100)).limit_label() == "{limit} kg"
    expect class_for(category, Hundredths.units(limit * 100 + 1)).limit_label() == next
  }
}
