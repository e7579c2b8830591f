// The secretary's list of claims.
import extra/data_table
import widgets/dialog
import widgets/tabs
import ../../share/status { Status }
import ../../src/sample
import ../../src/trays { SampleState, TrayRow }
import ./layout { Layout }
import ./manual { Chapter, Notice, date_text }

view DeskScreen(edit status: Status = :waiting) at "/desk" in Layout {
  live tray = await Server.trays.tray(@status)

  <Chapter
    number={5}
    title="Secretary's desk"
    lead="Take the claims in any order. The history comes out the same."
  />
  <SampleNotice sample={@tray.sample}/>
  <tabs.Tabs
    id="trays"
    aria-label="Claims"
    items={Status.all}
    selected={@status}
    on.select={@status = value}
  >
    view label(tab) { "{tab.label} ({@tray.counts[Int(tab)]})" }
  </tabs.Tabs>
  <tabs.Panel id="trays"><TrayTable key={@status} status={@status} rows={@tray.rows}/></tabs.Panel>
}

view TrayTable(status: Status, rows: List<TrayRow>) {
  live columns = [
    data_table.column("lifter", "Lifter", cell_class: "wrap"),
    data_table.column("class", "Class", filter: true),
    data_table.column("meet", "Meet", cell_class: "wrap"),
    data_table.column("date", "Lifted"),
    data_table.column("sets", if status is :approved { "Records set" } else { "Would set" }),
    data_table.column("displaces", if status is :approved { "Displaces" } else { "Would cancel" }),
  ]
  live table = data_table.table(
    rows,
    row => row.id,
    @columns,
    default_sort: if status is :waiting { "date" } else { "-date" },
  )

  <data_table.DataTable
    table={@table}
    label="{status.label} claims"
    empty="No claim is {status.name}."
  >
    view cell(row, field) {
      match field {
        "lifter" => <a class="row-link" href="/desk/{row.id}">{row.lifter}</a>
        "date" => "{date_text(row.date)}"
        "displaces" if row.displaces > 0 => <b class="danger">"{row.displaces}"</b>
        else => "{@table.cell_text(row, field)}"
      }
    }
  </data_table.DataTable>
}

view SampleNotice(sample: SampleState) {
  match sample {
    :loadable => <Notice severity={:note}>
      <p>
        "The book is empty. To see how it works, fill it with invented lifters and a few late claims. You can remove them afterward."
      </p>
      <button on.click={await Server.sample.load()}>"Load the sample"</button>
    </Notice>
    :loaded => <Notice severity={:caution}>
      <p>"The sample is loaded. No real claim can be approved until you remove it."</p>
      <button
        on.click={
          if await dialog.confirm(
            "Remove the sample?",
            detail: "Real claims will stay.",
            accept: "Remove it",
            is_destructive: true,
          ) {
            await Server.sample.remove()
          }
        }
      >
        "Remove the sample"
      </button>
    </Notice>
    :unavailable => {}
  }
}
