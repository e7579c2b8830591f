import /share/card { day }

fn point(date: Str, kilos: Int) -> Point { Point { date: day(date), kilos } }

test "the axes run over whole years and round weights" {
  points = [point("2024-01-01", 80), point("2026-01-01", 93)]
  axes = Axes.around(points, day("2027-03-01"))
  expect axes.new_years().map(it => it.year) == [2024, 2025, 2026, 2027]
  expect axes.weights() == [75, 80, 85, 90, 95]
  expect axes.stairs(points) == "M50 240H50V190H320V60H590"
}

test "of two labels that would overlap, the later is kept" {
  points = [point("2020-01-01", 60), point("2026-01-01", 99), point("2026-01-08", 100)]
  expect Axes.around(points, day("2027-03-01")).with_room(points).map(it => it.kilos) == [60, 100]
}

type Total = Int where 20 <= it <= 600

test "every point is inside the drawing" (
  first: (time.Date, Total),
  more: List<(time.Date, Total)>,
  today: time.Date,
) {
  points = ([first] + more).map(((date, kilos)) => Point { date, kilos })
  axes = Axes.around(points, today)
  expect points.all(it => left <= axes.x(it.date) <= right and top <= axes.y(it.kilos) <= bottom)
  expect points.all(it => bottom - axes.y(it.kilos) >= 33)  // for its label
  expect axes.new_years().size <= 9 and axes.weights().size <= 9
}
