// A waiting row's Approve button, which asks first if the claim would cancel a record.
import widgets/dialog
import widgets/toasts
import ../../share/steps { DivisionHistories }
import ../../share/waiting { Waiting }
import ./decision_panel { IfApproved, displaced_records, own_records }
import ./manual { date_text }
import ./presses { press_queue }

pub view ApproveButton(
  id: Text,
  waiting: Waiting,
  histories: List<DivisionHistories>,
  queue: press_queue,
) {
  live case = waiting.case(id, histories)
  live claim_name = "{waiting.card.lifter}'s claim of {date_text(waiting.card.date)}"
  var is_asking = false

  fn approve() {
    // A button that has been drawn anew isn't busy with her earlier press.
    if queue.pressed.has(id) { return }
    if await queue.approve(@case) {
      toasts.show("{@claim_name} is approved.", kind: :success)
    } else {
      toasts.show("{@claim_name} is still waiting. It would now cancel a record.", kind: :warning)
      @is_asking = true
    }
  }

  <button
    class="small"
    aria-label="Approve {@claim_name}"
    disabled={waiting.is_held_up_by_sample}
    on.click={
      if @case.stakes.all(it => it.displaced.is_empty()) {
        await approve()
      } else {
        @is_asking = true
      }
    }
  >
    "Approve"
  </button>

  // A row only counts the records that it would cancel, and she has to see whose they are.
  if @is_asking {
    <dialog.Dialog
      class="recalling"
      aria-label="Approve {@claim_name}?"
      on.close={@is_asking = false}
    >
      <form on.submit={await approve()}>
        <h2>"Approve {@claim_name}?"</h2>
        <IfApproved own={own_records(@case)} displaced={displaced_records(@case.stakes)}/>
        <footer>
          <button type="button" on.click={@is_asking = false}>"Not yet"</button>
          <button class="primary">"Approve and recall"</button>
        </footer>
      </form>
    </dialog.Dialog>
  }
}
