// The claims that a lifter or a coach has sent.
import extra/data_table
import ../../share/card { record_name }
import ../../src/claims { ListedClaim }
import ./layout { Layout }
import ./manual { Chapter, date_text }
import ./scoresheet { StatusStamp }

view MyClaimsScreen() at "/claims" in Layout {
  live mine = await Server.claims.mine()
  live columns = [
    data_table.column("lifter", "Lifter", cell_class: "wrap"),
    data_table.column("class", "Class"),
    data_table.column("meet", "Meet", cell_class: "wrap"),
    data_table.column("date", "Lifted"),
    data_table.column("status", "Status", cell_class: "card-top"),
    data_table.column("records", "Records", cell_class: "wrap", has_data: false),
  ]
  live table = data_table.table(@mine, it => it.id, @columns)

  <Chapter number={4} title="My claims" lead="Only you and the secretary can see these.">
    <a class="button primary" href="/claim">"Make a claim"</a>
  </Chapter>
  <data_table.Table table={@table} label="My claims" empty="You haven't sent a claim yet.">
    view cell(listed, field) {
      match field {
        "lifter" => <a class="row-link" href="/claims/{listed.id}">{listed.lifter}</a>
        "date" => "{date_text(listed.date)}"
        "status" => <StatusStamp status={listed.status}/>
        "records" => <Records listed={listed}/>
        else => "{@table.cell_text(listed, field)}"
      }
    }
  </data_table.Table>
  if @table.page_count > 1 { <data_table.Footer table={@table}/> }
}

view Records(listed: ListedClaim) {
  live shown = listed.standings.filter(it => it.standing is not :no_record)

  for it in @shown key (it.group, it.lift) {
    <div class.danger={it.standing is :recalled}>
      "{record_name(it.group, it.lift)}: {it.standing.label.lower_ascii()}"
    </div>
  }
  if @shown.is_empty() { <span class="muted">"None"</span> }
}
