// How a bar is loaded to a weight.
import ../../share/card { Kilos }
import ../../share/classes { Category }

// `pair` is what two of them weigh, which is always whole kilograms. The sizes are a drawing's.
pub table Plate | pair: Int | label: Str | radius: Int | thickness: Int | color: Literal {
  kg_25         | 50        | "25"       | 63          | 16             | "red"
  kg_20         | 40        | "20"       | 63          | 14             | "blue"
  kg_15         | 30        | "15"       | 63          | 12             | "yellow"
  kg_10         | 20        | "10"       | 63          | 10             | "green"
  kg_5          | 10        | "5"        | 33          | 8              | "white"
  kg_2_5        | 5         | "2.5"      | 30          | 6              | "red"
  kg_2          | 4         | "2"        | 27          | 6              | "blue"
  kg_1_5        | 3         | "1.5"      | 25          | 5              | "yellow"
  kg_1          | 2         | "1"        | 23          | 5              | "green"
  kg_0_5        | 1         | "0.5"      | 19          | 4              | "white"
}

const pair_of_collars = 5

// `plates` are those on one side, from the inside out.
pub data Loading { bar: Int, has_collars: Bool, plates: List<Plate> }

pub fn bare(category: Category) -> Loading {
  Loading { bar: if category is :women { 15 } else { 20 }, has_collars: false, plates: [] }
}

pub fn load(category: Category, kilos: Kilos) -> Loading {
  // The bar that's drawn weighs just what was lifted.
  claim result.bar + (if result.has_collars { 5 } else { 0 }) + result.plates.sum(it => it.pair)
    == kilos

  bar = bare(category).bar
  has_collars = kilos - bar >= pair_of_collars
  Loading {
    bar,
    has_collars,
    plates: plates_for(kilos - bar - if has_collars { pair_of_collars } else { 0 }),
  }
}

fn plates_for(kilos: Size) -> List<Plate> {
  claim result.sum(it => it.pair) == kilos

  var plates = List<Plate>(), left = Int(kilos)
  while left > 0 {
    invariant left >= 0 and plates.sum(it => it.pair) + left == kilos

    heaviest = Plate.all.first_where(it => it.pair <= left) else panic("the lightest pair is 1 kg")
    plates.push(heaviest)
    left -= heaviest.pair
  }

  plates
}

test "the heaviest plates go on first" {
  expect load(:women, 102)
    == Loading { bar: 15, has_collars: true, plates: [:kg_25, :kg_15, :kg_1] }
  expect load(:men, 164).plates == [:kg_25, :kg_25, :kg_15, :kg_2_5, :kg_2]
}

test "a bar that's too light for collars has none" {
  expect load(:men, 20) == Loading { bar: 20, has_collars: false, plates: [] }
  expect load(:men, 24) == Loading { bar: 20, has_collars: false, plates: [:kg_2] }
  expect load(:men, 25) == Loading { bar: 20, has_collars: true, plates: [] }
}
