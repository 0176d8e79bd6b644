// Shows an agent where each rented home stands with its landlord, and lets her ask or record.
import calls
import editing { Draft }
import icons { Icon }
import locale
import widgets/dialog { AlertDialog }
import widgets/toasts
import ../../share/answers { Status }
import ../../share/entries { Entry, Home }
import ../../src/references { Check, Recorded, Response, SetAside }
import ../../src/reviewing { SubmittedPart }
import ./answer_form { AnswerFields, show_every_question }
import ./entry_card { dates_between, dates_of, HomeDetails }
import ./layout { DialogButtons }

table tone(status: Status) -> Literal {
  :confirmed                               => "success"
  :differs or :no_answer or :not_delivered => "warning"
  :denied                                  => "danger"
  :waiting                                 => "primary"
  :no_permission or :not_asked             => ""
}

// `id` is the application's, and `entry` is the home.
pub view LandlordCheck(id: Text, part: SubmittedPart, entry: Entry, check: Check) {
  live decision = calls.deciding_on(entry)
  live removal = calls.deciding_on(Recorded { entry_id: entry.id, response: check.response })
  var is_recording = false

  fn ask() {
    await Server.references.ask(id, part.email, @decision.seen)
    toasts.show("A link is on its way to the landlord of {entry.title()}.", kind: :success)
  }

  fn remove_record() {
    if await dialog.confirm(
      "Remove your record for {entry.title()}?",
      detail: "It will no longer back any months. If it ended a link, that stays ended.",
      accept: "Remove record",
      is_destructive: true,
    ) {
      await Server.references.remove_record(id, part.email, @removal.seen)
    }
  }

  <div class="check" role="group" aria-label="Landlord of {entry.title()}" tabindex="-1">
    <p>
      <strong class="status {tone(check.status)}">{check.status.label}</strong>
      if check.response is none and check.asked_at is some(moment) {
        <span class="muted">" · Asked on {locale.moment_date(moment)}"</span>
      }
    </p>
    if check.response is some(response) {
      if check.status is :differs { <p>"{part.name} says: {dates_of(check.home)}"</p> }
      <Said response={response}/>
    }
    <div class="row">
      if check.requests_left is some(left) {
        words: Literal = if check.asked_at is none { "Ask by email" } else { "Ask again" }
        <button
          class="small"
          aria-label="{words} about {entry.title()} for {part.name}"
          disabled={left == 0}
          on.click={await ask()}
        >
          <Icon name={icons.mail}/>{words}
        </button>
      }
      if check.may_record {
        words: Literal = if check.response is none {
          "Record an answer"
        } else {
          "Correct my record"
        }
        <button
          class="small"
          aria-label="{words} about {entry.title()} for {part.name}"
          on.click={@is_recording = true}
        >
          <Icon name={icons.phone}/>{words}
        </button>
      }
      if check.may_record and check.response is not none {
        <button
          class="ghost small"
          aria-label="Remove my record about {entry.title()} for {part.name}"
          on.click={await remove_record()}
        >
          "Remove my record"
        </button>
      }
      if check.requests_left == 0 {
        <small class="muted">"You've asked three times in this round."</small>
      }
    </div>
  </div>
  if @is_recording {
    <RecordDialog id={id} part={part} entry={entry} check={check} on.close={@is_recording = false}/>
  }
}

view Said(response: Response) {
  if response.answer.tenancy is some(tenancy) {
    <p>"The landlord says: {dates_between(tenancy.moved_in, tenancy.moved_out, "still there")}"</p>
    <p>
      "Rent on time: {tenancy.on_time.label} · Would rent to them again: {tenancy.rent_again.label}"
    </p>
  } else {
    <p>"The landlord says: Never my tenant"</p>
  }
  if response.answer.comment is some(comment) { <p class="remark quote">{comment}</p> }
  <p class="muted">
    "{if response.is_by_phone { "By phone, recorded" } else { "Answered" }} on {locale.moment_date(response.at)}"
  </p>
}

view RecordDialog(id: Text, part: SubmittedPart, entry: Entry, check: Check, on.close) {
  live decision = calls.deciding_on(entry)
  var draft = Draft.of(check.response?.answer).preset((edit new) => if check.response is none {
    new.switch(true)
    show_every_question(edit new.tenancy)
  })

  <AlertDialog aria-label="An answer by phone" on.close={on.close()}>
    <form
      edits={edit @draft}
      key={entry.id}
      data-never-store=""
      on.submit={
        await Server.references.record(id, part.email, @decision.seen, form)
        on.close()
      }
    >
      <hgroup>
        <h2>"What did the landlord say?"</h2>
        <p>"About {part.name} at {entry.title()}. It will be marked “By phone”."</p>
      </hgroup>
      <AnswerFields tenancy={edit @draft.tenancy} comment={edit @draft.comment}/>
      <DialogButtons accept="Save" on.cancel={on.close()}/>
    </form>
  </AlertDialog>
}

// Answers about homes that a later submission has changed or removed.
pub view AnswersSetAside(set_aside: List<SetAside>) {
  if set_aside.is_empty() { return }

  <ul class="entries" aria-label="Answers set aside">
    for i, former in set_aside key i {
      <li class="entry set-aside">
        <span class="mark"><Icon name={icons.archive}/></span>
        <div class="words">
          <h3>"{former.home.street}, as it was"</h3>
          <HomeDetails home={former.home}/>
        </div>
        <div class="more check">
          <p>
            <strong class="status">"Set aside"</strong>
            <span class="muted">
              " · This home was changed or removed, so the answer doesn't count."
            </span>
          </p>
          <Said response={former.response}/>
        </div>
      </li>
    }
  </ul>
}
