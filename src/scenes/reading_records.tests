import test_tabs { BoundingBox, BrowserTab, css, open_tab }
import server/scenarios { becomes_true }
import /share/card { card_for }
import /src/account { joined, signed_in }
import /src/desk { approved }
import /src/main { play }

with scenarios, test_tabs

test "a visitor sees each record's holder, and follows an approval" {
  play(() => {
    (secretary, coach, tab) = (signed_in("admin"), joined("coach"), open_tab("/"))
    expect tab.texts(css(".holder")) == List.filled(48, Text("Vacant"))

    _ = approved(secretary, coach, card_for("Bea", "2025-05-10", 84, 100))
    _ = approved(secretary, coach, card_for("Ann", "2023-03-04", 80, 103))
    expected: List<Text> = ["84 Bea 10 May 2025", "103 Ann 4 Mar 2023", "184 Bea 10 May 2025"]
    expect becomes_true(15s, () => tab.texts(css(".holder"))[12..15] == expected)
    expect tab.count(css(".holder b")) == 3
    expect tab.texts(css(".latest p"))
      == ["Bea made a snatch of 84 kg at County Open, on 10 May 2025."]
    expect tab.texts(css(".barbell li"))
      == ["Bar, 15 kg", "2 × 25 kg", "2 × 5 kg", "2 × 2 kg", "Collars, 2 × 2.5 kg"]
    expect tab.count(css("[data-plate]")) == 6 and tab.count(css("[data-plate=kg_25]")) == 2

    tab.click("Women's 69 kg")
    expect tab.texts(css("[data-lift=snatch] tbody td")) == [
      "84 kg", "Bea", "Forge", "County Open", "10 May 2025",
      "80 kg", "Ann", "Forge", "County Open", "4 Mar 2023",
    ]
    expect tab.texts(css("[data-lift=total] td.kilos-cell")) == ["184 kg", "183 kg"]

    // The axes run from 2023 to 2027, and from 78 to 86 kg.
    expect tab.attribute(css("[data-lift=snatch] .stairs"), "d") == "M68 240H68V190H304V90H590"
    expect tab.texts(css("[data-lift=clean_and_jerk] .step text")) == ["103"]
    expect tab.texts(css(".barbell .load")) == ["84 kg", "103 kg"]
    expect tab.texts(css("[data-lift=clean_and_jerk] .barbell li"))
      == ["Bar, 15 kg", "2 × 25 kg", "2 × 15 kg", "2 × 1.5 kg", "Collars, 2 × 2.5 kg"]
    tab.click("77 kg")
    expect tab.count(css(".empty")) == 3
  })
}

test "a visitor chooses a group, which stays between the pages and has an address" {
  play(() => {
    (secretary, coach) = (signed_in("admin"), joined("coach"))
    _ = approved(secretary, coach, card_for("Ann", "2023-06-01", 90))
    _ = approved(secretary, coach, card_for("Bo", "2025-05-10", 60, born: 2009))
    _ = approved(secretary, coach, card_for("Di", "2025-01-01", 65, born: 1985))
    tab = open_tab("/")
    expect tab.texts(css(".group-tabs [aria-current]")) == ["Open"]
    expect tab.texts(css(".holder b")) == ["90"]

    tab.click("Youth")
    expect tab.address() == "/?group=youth" and tab.texts(css(".holder b")) == ["60"]
    tab.click(each("Women's 69 kg", "See the women's 69 kg history"))
    expect tab.address() == "/records/women_69?group=youth"
    expect tab.texts(css("h1, td.kilos-cell")) == ["Women's 69 kg, Youth", "60 kg"]

    tab.click("Masters 40–44")
    expect tab.texts(css("h1, td.kilos-cell")) == ["Women's 69 kg, Masters 40–44", "65 kg"]
    tab.click("77 kg")
    expect tab.address() == "/records/women_77?group=masters_40" and tab.count(css(".empty")) == 3
    tab.click(each("Records", "Record book"))
    expect tab.address() == "/?group=masters_40" and tab.texts(css(".holder b")) == ["65"]

    tab.visit("/records/women_69?group=junior")
    expect tab.texts(css("h1, td.kilos-cell")) == ["Women's 69 kg, Junior", "60 kg"]
    tab.click("Open")
    expect tab.address() == "/records/women_69" and tab.texts(css("td.kilos-cell")) == ["90 kg"]
  })
}

// The snatch's staircase as a box round each riser and tread, and one round the floor. Each reaches
// a pixel beyond its line.
fn line_boxes(tab: BrowserTab) -> List<BoundingBox> {
  axis = tab.bounding_box(css("[data-lift=snatch] .axis"))
  dots = tab.bounding_boxes(css("[data-lift=snatch] .step circle"))
  var x = axis.x, y = axis.y + axis.height
  var boxes: List<BoundingBox> = [around(x, y, axis.x + axis.width, y)]
  for dot in dots {
    (next_x, next_y) = (dot.x + dot.width / 2.0, dot.y + dot.height / 2.0)
    boxes.push(around(x, y, next_x, y))
    boxes.push(around(next_x, next_y, next_x, y))
    x = next_x
    y = next_y
  }

  boxes + [around(x, y, axis.x + axis.width, y)]
}

fn around(left: F64, top: F64, right: F64, bottom: F64) -> BoundingBox {
  BoundingBox { x: left - 2.1, y: top - 2.1, width: right - left + 4.2, height: bottom - top + 4.2 }
}

test "close steps' labels keep clear of the line, on a phone too" {
  set_time_limit(2m)
  play(() => {
    (secretary, coach) = (signed_in("admin"), joined("coach"))
    lifts = [
      (each("2023-03-04", "1990-03-04"), 103), ("2025-05-10", 104), ("2025-06-10", 106),
      ("2025-09-10", 109), ("2026-02-07", 110), ("2027-01-02", 120), ("2027-02-06", 122),
      ("2027-02-27", 125),
    ]

    for (date, kilos) in lifts { _ = approved(secretary, coach, card_for("Ann", date, kilos)) }
    tab = open_tab("/records/women_69")
    for width in [320, 390, 1200] {
      tab.resize(width, 800)
      labels = tab.bounding_boxes(css("[data-lift=snatch] .step text"))
      (lines, frame) = (line_boxes(tab), tab.bounding_box(css("[data-lift=snatch] .staircase")))
      expect labels.size >= 3 and tab.texts(css("[data-lift=snatch] .step text")).last() == "125"
      for label in labels {
        expect not lines.any(it => it.overlaps(label))
        expect label.x + label.width <= frame.x + frame.width
      }
    }
  })
}

test "the rules explain the groups, and how to enter an old lift for them" {
  play(() => {
    tab = open_tab("/rules")
    expect tab.is_visible("Youth is for ages 13 to 17, and Junior for 15 to 20.")
    expect tab.screen().contains("send it again with the year of birth")
    tab.click("Masters 80+")
    expect tab.is_visible("Women's Masters 80+ records")
  })
}

test "the rules' figure shows what its caption says" {
  play(() => {
    tab = open_tab("/")
    tab.click("Rules")
    expect tab.texts(css(".step text")) == ["80", "83", "85", "89"]
    expect tab.texts(css(".displaced text")) == ["83", "85"]
  })
}
