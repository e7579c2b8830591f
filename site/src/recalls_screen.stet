// The certificates that the secretary has to get back.
import extra/data_table
import ../../share/card { record_name }
import ../../src/recalls { RecalledCertificate }
import ./layout { Layout }
import ./manual { Chapter, Heading, date_text, moment_text }

view RecallsScreen() at "/recalls" in Layout {
  live recalled = await Server.recalls.list()
  live returned = @recalled.filter(it => it.is_returned)

  <Chapter
    number={6}
    title="Certificates to recall"
    lead="If a record is restored, its certificate is valid again and leaves this list."
  />
  <section class="stack">
    <Heading number={1} title="Still out"/>
    <RecallTable label="Still out" rows={@recalled.filter(it => not it.is_returned)}/>
  </section>
  if not @returned.is_empty() {
    <section class="stack">
      <Heading number={2} title="Returned"/>
      <RecallTable label="Returned" rows={@returned}/>
    </section>
  }
}

view RecallTable(label: Str, rows: List<RecalledCertificate>) {
  live columns = [
    data_table.column("step.lifter", "Holder", cell_class: "wrap"),
    data_table.column("record", "Certificate", cell_class: "wrap", has_data: false),
    data_table.column("why", "Why", cell_class: "wrap", has_data: false),
    data_table.column("since", "Since"),
    data_table.actions_column("Returned", width: 130),
  ]
  live table =
    data_table.table(rows, it => "{it.claim_id} {it.group.name} {it.lift.name}", @columns)

  <data_table.Table
    table={@table}
    label={label}
    class="recalls"
    empty="There's no certificate to get back."
  >
    view cell(it, field) {
      match field {
        "step.lifter" => <div>
          <a href="/desk/{it.claim_id}">{it.step.lifter}</a>
          <small>" Claimed by {it.claimant}"</small>
        </div>
        "record" => <div>
          "{record_name(it.group, it.lift)}, {it.step.kilos} kg"
          <small>" {it.class.label()}, {date_text(it.step.date)}"</small>
        </div>
        "why" => match it.cause {
          :beaten(step) => "{step.lifter} lifted {step.kilos} kg on {date_text(step.date)}"
          :approval_withdrawn => "The approval was withdrawn"
        }
        "since" => "{moment_text(it.since)}"
        else => <ReturnButton recall={it}/>
      }
    }
  </data_table.Table>
  if @table.page_count > 1 { <data_table.Footer table={@table}/> }
}

view ReturnButton(recall: RecalledCertificate) {
  live verb = if recall.is_returned { "Undo" } else { "Got it back" }

  <button
    class="small"
    aria-label="{@verb}: {recall.step.lifter}'s {recall.step.kilos} kg {record_name(recall.group, recall.lift)}"
    on.click={
      await Server.recalls.set_returned(
        recall.claim_id,
        recall.group,
        recall.lift,
        recall.since,
        not recall.is_returned,
      )
    }
  >
    {@verb}
  </button>
}
