// The secretary's presses on the desk's list. They take turns, and each is sent as she checked it,
// so that the server refuses it if someone else has changed its row since. visit.stet remembers
// what she checked.
import calls { Seen }
import ../../share/cases { Case }
import ../../share/steps { cancels_only }
import ../../src/desk
import ../../src/trays { TrayRow }
import ./visit { Visit }

// The desk has one of these for all of its rows, since a row's own view comes and goes.
pub helper press_queue(rows: List<TrayRow>) {
  var visit = Visit()

  // Once she has been told of a change, she can press again. `approve` can't note the new row
  // itself, since it goes on seeing the parameters that it began with.
  var told_id: Text? = none

  task note_rows {
    restart on rows, @told_id

    @visit.note(rows, @told_id)
    @told_id = none
  }

  // The ids of the rows that she has pressed and that have no answer yet. Only the first is being
  // sent, since each approval can change the next one's preview.
  pub var pressed = List<Text>()

  // Returns false, and saves nothing, if it would now cancel a record that `shown` doesn't.
  pub fn approve(shown: Case) -> Bool {
    @pressed.push(shown.id)
    on_exit(() => @pressed.retain(it => it != shown.id))
    await until @pressed.first() == shown.id

    case = await case_to_send(shown)
    if not cancels_only(case.stakes, shown.stakes) { return false }
    @visit.add_approval(case)

    // allow(unchecked-edit): this is the case as she checked it.
    await Server.desk.approve(Seen.of(case)) catch error {
      // The next press is still waiting for its turn, so the last approval is this one.
      @visit.drop_last_approval()
      if error.code == "changed_elsewhere" { @told_id = case.id }
      fail error
    }

    true
  }

  // The case as she checked it, with her own approvals since then. If someone else has changed it
  // too, it's out of date on purpose. Sending it is how she's told, since the server refuses it
  // just as it does for a change that the page hasn't heard of.
  fn case_to_send(shown: Case) -> Case {
    checked = @visit.as_checked(shown)
    lacks_her_approvals = shown.version.revision < checked.version.revision
    if not lacks_her_approvals { return checked }

    // This asks for its review and doesn't wait for the list, which she may have left by now.
    latest = (await Server.desk.review(shown.id)).case
    only_she_changed_it = latest == @visit.as_checked(latest)
    if only_she_changed_it { latest } else { checked }
  }
}
