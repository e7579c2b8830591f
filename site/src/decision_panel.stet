// What approving a claim or withdrawing its approval would do, and the buttons that do it.
import calls
import locale
import widgets/dialog
import widgets/toasts
import ../../share/card { record_name }
import ../../share/cases { Case }
import ../../share/status { Reason }
import ../../share/steps { Stake }
import ../../src/desk
import ./manual { Notice, date_text }

pub view DecisionPanel(case: Case, is_held_up_by_sample: Bool) {
  live decision = calls.deciding_on(case)
  live own = own_records(case)
  live displaced = displaced_records(case.stakes)
  var is_declining = false
  var is_withdrawing = false

  if case.status is :approved {
    <IfWithdrawn own={@own} displaced={@displaced}/>
  } else if is_held_up_by_sample {
    <Notice severity={:caution}>
      <p>
        "This real claim can't be approved while the sample is loaded, since invented lifts would compete with it."
      </p>
      <p>"Remove the sample first, on the " <a href="/desk">"secretary's desk"</a> "."</p>
    </Notice>
  } else {
    <IfApproved own={@own} displaced={@displaced}/>
  }
  <div class="row">
    if case.status.may_become(:approved) {
      <button
        class="primary"
        disabled={is_held_up_by_sample}
        on.click={
          if @displaced.is_empty() or await confirm_recalls(case.stakes) {
            await Server.desk.approve(@decision.seen)
            toasts.show("The claim is approved.", kind: :success)
          }
        }
      >
        "Approve"
      </button>
    }
    if case.status.may_become(:declined) {
      <button on.click={@is_declining = true}>"Decline"</button>
    }
    if case.status.may_become(:withdrawn) {
      <button on.click={@is_withdrawing = true}>"Withdraw approval"</button>
    }
  </div>
  if @is_declining {
    <ReasonDialog
      title="Decline this claim"
      verb="Decline"
      on.close={@is_declining = false}
      on.send={await Server.desk.decline(@decision.seen, value)}
    />
  }
  if @is_withdrawing {
    <ReasonDialog
      title="Withdraw this approval"
      verb="Withdraw"
      on.close={@is_withdrawing = false}
      on.send={await Server.desk.withdraw(@decision.seen, value)}
    >
      // This is repeated here so that she can read any change that comes while the dialog is open.
      <IfWithdrawn own={@own} displaced={@displaced}/>
    </ReasonDialog>
  }
}

pub fn own_records(case: Case) -> List<Text> {
  case.stakes.filter(it => it.sets_record).filter_map(stake => {
    "{case.card.lifter}: {record_name(stake.group, stake.lift)}, {try stake.kilos} kg, {date_text(stake.date)}"
  })
}

// Each lifter's are together, since she'll be writing to them.
pub fn displaced_records(stakes: [Stake]) -> List<Text> {
  displaced = stakes.flat_map(
    stake => stake.displaced.map(step => (record_name(stake.group, stake.lift), copy step))
  )
  displaced.sorted_by(((_, step)) => step.lifter[..]).map(((name, step)) => {
    "{step.lifter}: {name}, {step.kilos} kg, {date_text(step.date)}"
  })
}

fn confirm_recalls(stakes: [Stake]) -> Bool {
  holders = stakes.flat_map(stake => stake.displaced.map(step => step.lifter))
  var names = List<Text>()
  for name in Set.of(holders) { names.push(name) }
  await dialog.confirm(
    "Cancel {holders.size.with_noun("record", "records")}?",
    detail: "You'll have to get certificates back from {locale.list(names)}.",
    accept: "Approve and recall",
    decline: "Not yet",
  )
}

pub view IfApproved(own: List<Text>, displaced: List<Text>) {
  if own.is_empty() {
    <p>
      "Approving sets no record and cancels none. The lifts stay on file, and will count if whatever beats them is withdrawn."
    </p>
  } else {
    <RecordList class="gained" records={own}>
      "Approving sets {own.size.with_noun("record", "records")}:"
    </RecordList>
    if displaced.is_empty() {
      <p>"It cancels no record, so there's no certificate to recall."</p>
    }
  }
  if not displaced.is_empty() {
    <Notice severity={:warning}>
      <RecordList class="lost" records={displaced}>
        "It cancels {displaced.size.with_noun("record", "records")}. You'd have to recall:"
      </RecordList>
    </Notice>
  }
}

view IfWithdrawn(own: List<Text>, displaced: List<Text>) {
  if own.is_empty() {
    <p>"This claim holds no record, so withdrawing its approval would change none."</p>
  } else {
    <RecordList class="lost" records={own}>
      "If you withdraw the approval, you'd have to recall:"
    </RecordList>
  }
  if not displaced.is_empty() {
    <RecordList class="gained" records={displaced}>"That would restore:"</RecordList>
  }
}

view RecordList(records: List<Text>, children: view(), ...ul) {
  <div class="record-list">
    <b>children()</b>
    <ul ...>
      for record in records { <li>{record}</li> }
    </ul>
  </div>
}

view ReasonDialog(title: Str, verb: Str, on.close, on.send: Reason, children: view()) {
  action send(reason: Reason) {
    skip if running

    await on.send(reason)
    await on.close()
  }

  <dialog.Dialog aria-label={title} on.close={on.close()}>
    <form on.submit={send(form)}>
      <h2>{title}</h2>
      children()
      <div>
        <label>
          "Reason, which the claimant will see"
          <textarea name="reason" required autofocus></textarea>
        </label>
      </div>
      <footer>
        <button type="button" on.click={on.close()}>"Cancel"</button>
        <button class="danger">"{verb} it"</button>
      </footer>
    </form>
  </dialog.Dialog>
}
