// Approving a claim from the desk's list. It makes the same call as the review does, with the same
// preview, so the server refuses it unless that's still true.
import calls { Seen }
import widgets/dialog
import widgets/toasts
import ../../share/cases { Case }
import ../../share/steps { DivisionHistories, cancels_only }
import ../../share/waiting { Waiting }
import ../../src/desk
import ../../src/trays { TrayRow }
import ./decision_panel { IfApproved, displaced_records, own_records }
import ./manual { date_text }
import ./visit { Visit }

// The desk has one of these for all of its rows, since a row's own view comes and goes.
pub helper list_approvals(rows: List<TrayRow>) {
  var visit = Visit()

  // Once she has been told of a change, she can press again. `approve` can't note the new row
  // itself, since it goes on seeing the parameters that it began with.
  var told_id: Text? = none

  task note_rows {
    restart on rows, @told_id

    @visit.note(rows, @told_id)
    @told_id = none
  }

  // The ids of the rows that she has pressed and that have no answer yet. They take turns, since
  // each approval can change the next one's preview.
  pub var pressed = List<Text>()

  // Returns false, and saves nothing, if it would now cancel a record that `shown` doesn't.
  pub fn approve(shown: Case) -> Bool {
    @pressed.push(shown.id)
    on_exit(() => @pressed.retain(it => it != shown.id))
    await until @pressed.first() == shown.id

    case = await brought_up_to_date(shown)
    if not cancels_only(case.stakes, shown.stakes) { return false }
    @visit.add_approval(case)

    // allow(unchecked-edit): this is the case as she checked it.
    await Server.desk.approve(Seen.of(case)) catch error {
      @visit.drop_last_approval()
      if error.code == "changed_elsewhere" { @told_id = case.id }
      fail error
    }

    true
  }

  // The case as she checked it, with any of her own approvals that the row didn't have yet. Those
  // come from its review, since she may have left the list by now.
  fn brought_up_to_date(shown: Case) -> Case {
    checked = @visit.as_checked(shown)
    if shown.version.revision >= checked.version.revision { return checked }
    latest = (await Server.desk.review(shown.id)).case
    if latest == @visit.as_checked(latest) { latest } else { checked }
  }
}

pub view ApproveButton(
  id: Text,
  waiting: Waiting,
  histories: List<DivisionHistories>,
  approvals: list_approvals,
) {
  live case = waiting.case(id, histories)
  live claim_name = "{waiting.card.lifter}'s claim of {date_text(waiting.card.date)}"
  var is_asking = false

  fn approve() {
    // A button that has been drawn anew isn't busy with her earlier press.
    if approvals.pressed.has(id) { return }
    if await approvals.approve(@case) {
      toasts.show("{@claim_name} is approved.", kind: :success)
    } else {
      toasts.show("{@claim_name} is still waiting. It would now cancel a record.", kind: :warning)
      @is_asking = true
    }
  }

  <button
    class="small"
    aria-label="Approve {@claim_name}"
    disabled={waiting.is_held_up_by_sample}
    on.click={
      if @case.stakes.all(it => it.displaced.is_empty()) {
        await approve()
      } else {
        @is_asking = true
      }
    }
  >
    "Approve"
  </button>

  // A row only counts the records that it would cancel, and she has to see whose they are.
  if @is_asking {
    <dialog.Dialog
      class="recalling"
      aria-label="Approve {@claim_name}?"
      on.close={@is_asking = false}
    >
      <form on.submit={await approve()}>
        <h2>"Approve {@claim_name}?"</h2>
        <IfApproved own={own_records(@case)} displaced={displaced_records(@case.stakes)}/>
        <footer>
          <button type="button" on.click={@is_asking = false}>"Not yet"</button>
          <button class="primary">"Approve and recall"</button>
        </footer>
      </form>
    </dialog.Dialog>
  }
}
