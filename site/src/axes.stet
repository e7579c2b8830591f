// Where a day and a weight go in a staircase's drawing.
import time

// The edges of the plotted area, in a drawing that's at least 600 wide, and 270 high.
pub const left = 50
pub const right = 590
pub const top = 40
pub const bottom = 240

pub data Point { date: time.Date, kilos: Int }

// Time runs from the start of `first_year` to the end of `last_year`.
pub data Axes { first_year: time.Year, last_year: time.Year, low: Int, high: Int, kilos_apart: Int }

// Returns axes with room for all the points, and for the time from them until today.
pub fn Axes.around(points: [Point], today: time.Date) -> Axes {
  require not points.is_empty()

  years = points.map(it => it.date.year) + [today.year]
  weights = points.map(it => it.kilos)
  (lightest, heaviest) = (weights.min() else never, weights.max() else never)
  kilos_apart = [2, 5, 10, 20, 50, 100].first_where(it => heaviest - lightest <= it * 5) else 200
  high = (heaviest + 1).ceil_div(kilos_apart) * kilos_apart

  Axes {
    first_year: years.min() else never,
    last_year: years.max() else never,

    // The lowest step needs room for its label under it, which takes a sixth of the height.
    low: (lightest - (high - lightest).ceil_div(5)).floor_div(kilos_apart) * kilos_apart,
    high,
    kilos_apart,
  }
}

pub fn Axes.x(self, date: time.Date) -> Int {
  start = time.Date { year: @first_year, month: 1, day: 1 }
  end = time.Date { year: @last_year, month: 12, day: 31 }
  left + (right - left) * time.days_between(start, date) / time.days_between(start, end)
}

pub fn Axes.y(self, kilos: Int) -> Int { bottom - (bottom - top) * (kilos - @low) / (@high - @low) }

// The first days of at most nine evenly spaced years.
pub fn Axes.new_years(self) -> List<time.Date> {
  years = @last_year - @first_year + 1
  years_apart = years.ceil_div(9)
  List.filled_by(years.ceil_div(years_apart), i => time.Date {
    year: @first_year + i * years_apart,
    month: 1,
    day: 1,
  })
}

pub fn Axes.weights(self) -> List<Int> {
  List.filled_by((@high - @low) / @kilos_apart + 1, i => @low + i * @kilos_apart)
}

// An SVG path that climbs from the floor through the points, and on to the right edge.
pub fn Axes.stairs(self, points: [Point]) -> Text {
  first = points.first() else return ""
  climbs = points.map(point => "H{@x(point.date)}V{@y(point.kilos)}")
  "M{@x(first.date)} {bottom}{climbs.join("")}H{right}"
}

// A label is always below its step and to the right, where the line never goes. So the drawing
// grows if the last step is close to its edge.
pub fn Axes.width(self, points: [Point]) -> Int {
  last = points.last() else return 600
  max(600, @x(last.date) + 44)
}

// The points that have room for a label. Where two would overlap, the later one gets it.
pub fn Axes.with_room(self, points: [Point]) -> List<Point> {
  var labeled = List<Point>()
  for point in points.reversed() {
    is_crowded = labeled.last() is some(later)
      and @x(later.date) - @x(point.date) < 30
      and @y(point.kilos) - @y(later.kilos) < 14
    if not is_crowded { labeled.push(point) }
  }

  labeled.reversed()
}
