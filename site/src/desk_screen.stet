// The secretary's list of claims.
import extra/data_table { Column }
import widgets/dialog
import widgets/tabs
import ../../share/status { Status }
import ../../share/steps { DivisionHistories }
import ../../src/sample
import ../../src/trays { SampleState, TrayRow }
import ./approve_button { ApproveButton }
import ./layout { Layout }
import ./manual { Chapter, Notice, date_text }
import ./presses { press_queue }

view DeskScreen(edit status: Status = :waiting) at "/desk" in Layout {
  live tray = await Server.trays.tray(@status)
  live queue = press_queue(@tray.rows)

  <Chapter
    number={5}
    title="Secretary's desk"
    lead="Take the claims in any order. The history comes out the same."
  />
  <SampleNotice sample={@tray.sample}/>
  <tabs.Tabs
    id="trays"
    aria-label="Claims"
    items={Status.all}
    selected={@status}
    on.select={@status = value}
  >
    view label(tab) { "{tab.label} ({@tray.counts[Int(tab)]})" }
  </tabs.Tabs>
  <tabs.Panel id="trays">
    // The query keeps the last tab's result until the chosen one's has come.
    <TrayTable
      key={@status}
      status={@status}
      rows={if @tray.status == @status { @tray.rows } else { none }}
      histories={@tray.histories}
      queue={@queue}
    />
  </tabs.Panel>
}

fn columns_for(status: Status) -> List<Column> {
  claim_columns: List<Column> = [
    data_table.column("lifter", "Lifter", cell_class: "wrap"),
    data_table.column("class", "Class", filter: true),
    data_table.column("meet", "Meet", cell_class: "wrap"),
    data_table.column("date", "Lifted"),
  ]
  record_columns: List<Column> = [
    data_table.column("sets", if status is :approved { "Records set" } else { "Would set" }),
    data_table.column("displaces", if status is :approved { "Displaces" } else { "Would cancel" }),
  ]

  if status is not :waiting { return claim_columns + record_columns }

  // These aren't searched, or looking for the 77 kg class would find each 77 kg snatch too.
  sheet_columns: List<Column> = [
    data_table.column("waiting.card.bodyweight", "Bodyweight", searchable: false),
    data_table.column("waiting.card.birth_year", "Born", searchable: false),
    data_table.column("waiting.bests.snatch", "Snatch", searchable: false),
    data_table.column("waiting.bests.clean_and_jerk", "Clean and jerk", searchable: false),
  ]

  claim_columns
    + sheet_columns
    + record_columns
    + [data_table.actions_column("Approve", width: 100)]
}

fn number_or_dash(number: Int?) -> Text { "{number else return "–"}" }

view TrayTable(
  status: Status,
  rows: List<TrayRow>?,
  histories: List<DivisionHistories>,
  queue: press_queue,
) {
  live columns = columns_for(status)
  live table = data_table.table(
    rows,
    row => row.id,
    @columns,
    default_sort: if status is :waiting { "date" } else { "-date" },
  )

  <data_table.DataTable
    table={@table}
    label="{status.label} claims"
    class={if status is :waiting { "waiting-list in-pane" } else { "" }}
    empty="No claim is {status.name}."
  >
    view cell(row, field) {
      match field {
        "lifter" => <div class="claim-name">
          <a class="row-link" href="/desk/{row.id}">{row.lifter}</a>
          for label in row.waiting?.warnings.value.labels() else [] {
            " " <span class="stamp is-caution">{label}</span>
          }
        </div>
        "date" => "{date_text(row.date)}"
        "waiting.card.birth_year" => "{number_or_dash(row.waiting?.card.birth_year)}"
        "waiting.bests.snatch" => "{number_or_dash(row.waiting?.bests.snatch)}"
        "waiting.bests.clean_and_jerk" => "{number_or_dash(row.waiting?.bests.clean_and_jerk)}"
        "displaces" if row.displaces > 0 => <b class="danger">"{row.displaces}"</b>
        "actions" => if row.waiting is some(waiting) {
          <ApproveButton id={row.id} waiting={waiting} histories={histories} queue={queue}/>
        }
        else => "{@table.cell_text(row, field)}"
      }
    }
  </data_table.DataTable>
}

view SampleNotice(sample: SampleState) {
  match sample {
    :loadable => <Notice severity={:note}>
      <p>
        "The book is empty. To see how it works, fill it with invented lifters and a few late claims. You can remove them afterward."
      </p>
      <button on.click={await Server.sample.load()}>"Load the sample"</button>
    </Notice>
    :loaded => <Notice severity={:caution}>
      <p>"The sample is loaded. No real claim can be approved until you remove it."</p>
      <button
        on.click={
          if await dialog.confirm(
            "Remove the sample?",
            detail: "Real claims will stay.",
            accept: "Remove it",
            is_destructive: true,
          ) {
            await Server.sample.remove()
          }
        }
      >
        "Remove the sample"
      </button>
    </Notice>
    :unavailable => {}
  }
}
