// The histories of one class's three records.
import extra/data_table
import ../../share/card { Kilos }
import ../../share/classes { WeightClass }
import ../../share/groups { AgeGroup }
import ../../share/steps { History, Step }
import ../../src/records
import ./barbell { Barbell }
import ./group_links { GroupLinks, class_address }
import ./layout { Layout }
import ./manual { Chapter, Figure, Heading, date_text }
import ./staircase { Staircase }

view ClassScreen(class: WeightClass, group: AgeGroup = :open) at "/records/{class}" in Layout {
  live histories = await Server.records.histories(class, group: group)

  <Chapter
    number={1}
    title="{class.label()}, {group.label}"
    lead="Every lift that has held a record in this class and age group."
  />
  <GroupLinks chosen={group} weight_class={class}/>
  <nav class="class-tabs" aria-label="Other classes">
    for other in WeightClass.all if other.category == class.category {
      <a href={class_address(other, group)} aria-current={if other == class { "page" }}>
        {other.limit_label()}
      </a>
    }
  </nav>
  for position, history in @histories {
    <RecordSection key={group} number={position + 1} weight_class={class} history={history}/>
  }
}

view RecordSection(number: Int, weight_class: WeightClass, history: History) {
  live lift = history.lift

  <section class="stack" data-lift={@lift.name}>
    <Heading number={number} title={@lift.label}/>
    if history.steps.last() is some(record) {
      <div class="beside">
        <Figure number="1.{number * 2}" caption="How the {@lift.noun} record rose.">
          <Staircase steps={history.steps}/>
        </Figure>
        if @lift is not :total and Kilos.of(record.kilos) is some(kilos) {
          <Figure number="1.{number * 2 + 1}" caption="The bar as loaded for {record.lifter}.">
            <Barbell category={weight_class.category} kilos={kilos}/>
          </Figure>
        } else {
          <div class="stack latest">
            <h3>"The record total is {record.kilos} kg"</h3>
            <p>
              "That's {record.lifter}'s best snatch and best clean and jerk at one meet, added together."
            </p>
          </div>
        }
      </div>
      <StepsTable label="{@lift.label} history" steps={history.steps.reversed()}/>
    } else {
      <p class="empty">"This record is vacant. The first lift to be approved will take it."</p>
    }
  </section>
}

view StepsTable(label: Str, steps: List<Step>) {
  live columns = [
    data_table.column("kilos", "Record", sortable: false, cell_class: "kilos-cell"),
    data_table.column("lifter", "Lifter", sortable: false, cell_class: "wrap"),
    data_table.column("club", "Club", sortable: false, cell_class: "wrap"),
    data_table.column("meet", "Meet", sortable: false, cell_class: "wrap"),
    data_table.column("date", "Date", sortable: false),
  ]
  live table = data_table.table(steps, step => "{step.kilos}", @columns)

  <data_table.Table table={@table} label={label}>
    view cell(step, field) {
      match field {
        "kilos" => "{step.kilos} kg"
        "date" => "{date_text(step.date)}"
        else => "{@table.cell_text(step, field)}"
      }
    }
  </data_table.Table>
  if @table.page_count > 1 { <data_table.Footer table={@table}/> }
}
