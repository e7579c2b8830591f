// Approving a claim from the desk's list. It makes the same call as the review does, with the same
// preview, so the server refuses it unless that's still true.
import calls { Seen }
import widgets/dialog
import widgets/toasts
import ../../share/steps { DivisionHistories, stakes_for }
import ../../src/desk { Case }
import ../../src/trays { Waiting }
import ./decision_panel { IfApproved, displaced_records, own_records }
import ./manual { date_text }

pub view ApproveButton(id: Text, waiting: Waiting, histories: List<DivisionHistories>) {
  live case = Case {
    id,
    card: waiting.card,
    status: :waiting,
    decision_count: waiting.decision_count,
    stakes: stakes_for(waiting.card, waiting.would_set, histories),
  }
  live claim_name = "{waiting.card.lifter}'s claim of {date_text(waiting.card.date)}"
  var is_asking = false

  fn approve() {
    message = "{@claim_name} is approved."
    await Server.desk.approve(Seen.of(@case))
    toasts.show(message, kind: :success)
  }

  <button
    class="small"
    aria-label="Approve {@claim_name}"
    disabled={waiting.is_held_up_by_sample}
    on.click={
      if @case.stakes.all(it => it.displaced.is_empty()) { await approve() } else { @is_asking = true }
    }
  >
    "Approve"
  </button>

  // A row only counts the records that it would cancel, and she has to see whose they are.
  if @is_asking {
    <dialog.Dialog class="recalling" aria-label="Approve {@claim_name}?" on.close={@is_asking = false}>
      <form on.submit={await approve()}>
        <h2>"Approve {@claim_name}?"</h2>
        <IfApproved own={own_records(@case)} displaced={displaced_records(@case.stakes)}/>
        <footer>
          <button type="button" on.click={@is_asking = false}>"Not yet"</button>
          <button class="primary">"Approve and recall"</button>
        </footer>
      </form>
    </dialog.Dialog>
  }
}
