// Approving a claim from the desk's list. It makes the same call as the review does, with the same
// preview, so the server refuses it unless that's still true.
import calls { Seen }
import widgets/dialog
import widgets/toasts
import ../../share/steps { DivisionHistories, stakes_for }
import ../../src/desk { Case }
import ../../src/trays { TrayRow, Waiting }
import ./decision_panel { IfApproved, displaced_records, own_records }
import ./manual { date_text }
import ./visit { Visit }

// The desk has one of these for all of its rows, since a row's own view comes and goes.
pub helper list_approvals(rows: List<TrayRow>) {
  var visit = Visit()

  // Once she has been told of a change, she can press again. `approve` can't note the new row
  // itself, since it goes on seeing the parameters that it began with.
  var told_id: Text? = none

  task note_rows {
    restart on rows, @told_id

    @visit.note(rows, @told_id)
    @told_id = none
  }

  pub fn approve(shown: Case) {
    case = @visit.as_checked(shown)
    @visit.add_approval(case)

    // allow(unchecked-edit): this is the case as she checked it.
    await Server.desk.approve(Seen.of(case)) catch error {
      @visit.drop_approval(case.id)
      if error.code == "changed_elsewhere" { @told_id = case.id }
      fail error
    }
  }
}

pub view ApproveButton(
  id: Text,
  waiting: Waiting,
  histories: List<DivisionHistories>,
  approvals: list_approvals,
) {
  live case = Case {
    id,
    card: waiting.card,
    status: :waiting,
    version: waiting.version,
    stakes: stakes_for(waiting.card, waiting.would_set, histories),
  }

  live claim_name = "{waiting.card.lifter}'s claim of {date_text(waiting.card.date)}"
  var is_asking = false

  fn approve() {
    message = "{@claim_name} is approved."
    await approvals.approve(@case)
    toasts.show(message, kind: :success)
  }

  <button
    class="small"
    aria-label="Approve {@claim_name}"
    disabled={waiting.is_held_up_by_sample}
    on.click={
      if @case.stakes.all(it => it.displaced.is_empty()) {
        await approve()
      } else {
        @is_asking = true
      }
    }
  >
    "Approve"
  </button>

  // A row only counts the records that it would cancel, and she has to see whose they are.
  if @is_asking {
    <dialog.Dialog
      class="recalling"
      aria-label="Approve {@claim_name}?"
      on.close={@is_asking = false}
    >
      <form on.submit={await approve()}>
        <h2>"Approve {@claim_name}?"</h2>
        <IfApproved own={own_records(@case)} displaced={displaced_records(@case.stakes)}/>
        <footer>
          <button type="button" on.click={@is_asking = false}>"Not yet"</button>
          <button class="primary">"Approve and recall"</button>
        </footer>
      </form>
    </dialog.Dialog>
  }
}
