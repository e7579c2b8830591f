// The first screen, with today's record for every class.
import extra/data_table
import ../../share/card { Lift }
import ../../share/classes { Category, WeightClass }
import ../../share/groups { AgeGroup }
import ../../share/steps { Step }
import ../../src/records { ClassRecords }
import ./barbell { Barbell }
import ./group_links { GroupLinks, class_address }
import ./layout { Layout }
import ./manual { Chapter, Figure, Heading, Notice, date_text }

view RecordsScreen(group: AgeGroup = :open) at "/" in Layout {
  live overview = await Server.records.overview(group: group)

  <Chapter
    number={1}
    title="Regional weightlifting records"
    lead="Snatch, clean and jerk, and total, in every class. Open a class to see its history."
  />
  <GroupLinks chosen={group} weight_class={none}/>
  if @overview.has_sample {
    <Notice severity={:note}>"This book has sample data in it. Those lifters are invented."</Notice>
  }
  if latest_lift(@overview.classes) is some(latest) {
    <LatestRecord latest={latest} group={group}/>
  }
  for position, category in Category.all key category {
    <section class="stack">
      <Heading number={position + 1} title="{category.label}'s {group.label} records"/>
      <RecordsTable
        label="{category.label}'s {group.label} records"
        group={group}
        rows={@overview.classes.filter(row => row.class.category == category)}
      />
    </section>
  }
}

data RecordLift { class: WeightClass, lift: Lift, step: Step }

// Of those on the latest day, it's the heaviest. A total is left out, since it's never on one bar.
fn latest_lift(classes: [ClassRecords]) -> RecordLift? {
  var lifts = List<RecordLift>()
  for row in classes {
    if row.snatch is some(step) {
      lifts.push(RecordLift { class: row.class, lift: :snatch, step })
    }

    if row.clean_and_jerk is some(step) {
      lifts.push(RecordLift { class: row.class, lift: :clean_and_jerk, step })
    }
  }

  lifts.max_by(it => (it.step.date, it.step.kilos))
}

view LatestRecord(latest: RecordLift, group: AgeGroup) {
  live step = latest.step

  <div class="beside">
    <Figure number="1.1" caption="The bar as loaded for the latest record.">
      <Barbell category={latest.class.category} kilos={@step.kilos}/>
    </Figure>
    <div class="stack latest">
      <h2>"The latest {group.label} record"</h2>
      <p>
        <b>{@step.lifter}</b>
        " made a {latest.lift.noun} of {@step.kilos} kg at {@step.meet}, on {date_text(@step.date)}."
      </p>
      <a href={class_address(latest.class, group)}>
        "See the {latest.class.label().lower_ascii()} history"
      </a>
    </div>
  </div>
}

view RecordsTable(label: Str, group: AgeGroup, rows: List<ClassRecords>) {
  live columns = [
    data_table.column("class", "Class", sortable: false, cell_class: "class-cell"),
    data_table.column("snatch", "Snatch", has_data: false),
    data_table.column("clean_and_jerk", "Clean and jerk", has_data: false),
    data_table.column("total", "Total", has_data: false),
  ]
  live table = data_table.table(rows, row => row.class.name, @columns)

  <data_table.Table table={@table} label={label} class="records">
    view cell(row, field) {
      match field {
        "class" => <a
          class="row-link"
          href={class_address(row.class, group)}
          aria-label={row.class.label()}
        >
          {row.class.limit_label()}
        </a>
        "snatch" => <Holder record={row.snatch}/>
        "clean_and_jerk" => <Holder record={row.clean_and_jerk}/>
        else => <Holder record={row.total}/>
      }
    }
  </data_table.Table>
}

view Holder(record: Step?) {
  <div class="holder">
    if record is some(step) {
      <b>"{step.kilos}"</b>
      <span>" {step.lifter} "<small>{date_text(step.date)}</small></span>
    } else {
      <span class="muted">"Vacant"</span>
    }
  </div>
}
