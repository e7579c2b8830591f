// How the record book works, for anyone to read.
import time
import ../../share/classes { Category, WeightClass }
import ../../share/steps { History, Step }
import ./barbell { Barbell }
import ./group_links { GroupLinks }
import ./layout { Layout }
import ./manual { Chapter, Figure, Heading }
import ./staircase { StaircaseKey, StaircaseWithClaim }

fn june(year: time.Year) -> time.Date { time.Date { year, month: 6, day: 1 } }

fn example_step(year: time.Year, kilos: Int) -> Step {
  Step { kilos, date: june(year), lifter: "an invented lifter", club: "", meet: "" }
}

view RulesScreen() at "/rules" in Layout {
  <Chapter
    number={2}
    title="How the book works"
    lead="A lift is judged against the record as it stood on the day, however late the claim comes."
  />
  <Claiming/>
  <LateClaims/>
  <Classes/>
  <Groups/>
}

view Claiming() {
  <section class="stack">
    <Heading number={1} title="Making a claim"/>
    <div class="beside">
      <Figure
        number="2.1"
        caption="A women's bar at 102 kg. The bar and the collars count toward the weight."
      >
        <Barbell category={:women} kilos={102}/>
      </Figure>
      <ol class="procedure">
        <li>"Sign in, as the lifter or their coach."</li>
        <li>
          "Enter the meet, the date, the bodyweight and all six attempts, and the year of birth if you like. The form finds the class, the age groups and the records at stake."
        </li>
        <li>
          "The secretary checks the card in private. Until she approves it, you can correct it or take it back."
        </li>
        <li>
          "If your best snatch, best clean and jerk or total is a record, it's published and you can print its certificate. Your bodyweight and year of birth are never published."
        </li>
      </ol>
    </div>
  </section>
}

view LateClaims() {
  live example = History {
    group: :open,
    lift: :snatch,
    steps: [
      example_step(2020, 80), example_step(2023, 83), example_step(2024, 85),
      example_step(2026, 89),
    ],
  }

  <section class="stack">
    <Heading number={2} title="Late claims"/>
    <div class="beside">
      <div class="stack">
        <Figure
          number="2.2"
          caption="A lift of 86 kg from 2021 cancels the records of 83 and 85 kg. The 89 kg stands."
        >
          <StaircaseWithClaim stake={@example.stake_for(june(2021), 86)} kilos={86}/>
        </Figure>
        <StaircaseKey/>
      </div>
      <ol class="procedure">
        <li>
          "Every step in a history is heavier than the one before. Equalling a record doesn't break it."
        </li>
        <li>
          "An old, heavy lift cancels each later record that isn't heavier, and those certificates are recalled."
        </li>
        <li>
          "Of lifts on the same day, only the heaviest counts. If they weigh the same, the claim that was sent first holds the record."
        </li>
        <li>"If an approval is withdrawn, the records that it displaced come back."</li>
        <li>"The order in which the secretary approves claims makes no difference."</li>
      </ol>
    </div>
  </section>
}

view Classes() {
  <section class="stack">
    <Heading number={3} title="Weight classes"/>
    <p>
      "A class includes its limit, so a woman who weighs 69.00 kg is in the 69 kg class, and at 69.01 kg she's in the 77."
    </p>
    for category in Category.all key category {
      <h3>{category.label}</h3>
      <div class="class-tabs">
        for class in WeightClass.all if class.category == category {
          <a href="/records/{class.name}" aria-label={class.label()}>{class.limit_label()}</a>
        }
      </div>
    }
  </section>
}

view Groups() {
  <section class="stack age-groups">
    <Heading number={4} title="Age groups"/>
    <ol class="procedure">
      <li>
        "Your age is the year of the lift less your year of birth, whatever your birthday. It has to be from 10 to 100."
      </li>
      <li>"Open has every lift. Without a year of birth, only Open counts."</li>
      <li>"Youth is for ages 13 to 17, and Junior for 15 to 20."</li>
      <li>
        "Masters has the bands 35–39, 40–44 and so on to 75–79, and then 80+. A lift counts in its own band only."
      </li>
      <li>
        "One claim counts in every group that it fits, so it can set nine records. Each group has the same classes and rules, and each record has its own certificate."
      </li>
      <li>
        "An approved card never changes. To enter an old lift for its age groups, send it again with the year of birth."
      </li>
    </ol>
    <GroupLinks chosen={none} weight_class={none}/>
  </section>
}
