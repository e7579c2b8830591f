// Approving a claim from the desk's list. It makes the same call as the review does, with the same
// preview, so the server refuses it unless that's still true.
import calls { Seen }
import widgets/dialog
import widgets/toasts
import ../../share/card { Card }
import ../../share/status { changed_since_seen }
import ../../share/steps { DivisionHistories, histories_for, stakes_for }
import ../../src/desk { Case }
import ../../src/trays { Waiting }
import ./decision_panel { IfApproved, displaced_records, own_records }
import ./manual { date_text }

// `own_work` has the histories as her own approvals from this list have left them.
pub view ApproveButton(
  id: Text,
  waiting: Waiting,
  histories: List<DivisionHistories>,
  own_work: List<DivisionHistories>,
  on.approved: Card,
) {
  live case = Case {
    id,
    card: waiting.card,
    status: :waiting,
    version: waiting.version,
    stakes: stakes_for(waiting.card, waiting.would_set, histories),
  }

  live claim_name = "{waiting.card.lifter}'s claim of {date_text(waiting.card.date)}"
  var is_asking = false

  // The list follows other people's changes, and she may not have noticed one since she checked the
  // row. `calls.deciding_on` would catch that, but would also stop her after each of her own
  // approvals.
  live contested = histories_for(waiting.card, histories)
  var checked_card = waiting.card
  var checked_histories = histories_for(waiting.card, histories)
  live has_changed = waiting.card != @checked_card
    or @contested.any(it => not @checked_histories.has(it) and not own_work.has(it))

  // Once she has been told of a change, she can press again. `approve` can't note the new row
  // itself, since it goes on seeing the parameters that it began with.
  var times_stopped = 0

  task note_as_checked {
    restart on @times_stopped

    (@checked_card, @checked_histories) = (waiting.card, @contested)
  }

  fn approve() {
    (card, message) = (copy waiting.card, "{@claim_name} is approved.")
    {
      if @has_changed {
        fail calls.invalid(changed_since_seen).with_code("changed_elsewhere")
      }

      // allow(unchecked-edit): `has_changed` has just checked it.
      await Server.desk.approve(Seen.of(@case))
    } catch error {
      if error.code == "changed_elsewhere" { @times_stopped += 1 }
      fail error
    }

    toasts.show(message, kind: :success)
    await on.approved(card)
  }

  <button
    class="small"
    aria-label="Approve {@claim_name}"
    disabled={waiting.is_held_up_by_sample}
    on.click={
      if @case.stakes.all(it => it.displaced.is_empty()) {
        await approve()
      } else {
        @is_asking = true
      }
    }
  >
    "Approve"
  </button>

  // A row only counts the records that it would cancel, and she has to see whose they are.
  if @is_asking {
    <dialog.Dialog
      class="recalling"
      aria-label="Approve {@claim_name}?"
      on.close={@is_asking = false}
    >
      <form on.submit={await approve()}>
        <h2>"Approve {@claim_name}?"</h2>
        <IfApproved own={own_records(@case)} displaced={displaced_records(@case.stakes)}/>
        <footer>
          <button type="button" on.click={@is_asking = false}>"Not yet"</button>
          <button class="primary">"Approve and recall"</button>
        </footer>
      </form>
    </dialog.Dialog>
  }
}
