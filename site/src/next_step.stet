// Tells an adult what happens next, and who in the household has finished.
import avatar { Avatar }
import calls
import locale
import widgets/dialog
import ../../share/coverage
import ../../src/applications { Overview }
import ../../src/my_part { Part }
import ../../src/submitting
import ./stages { AgentUnavailable }

pub view NextStep(part: Part, is_attended: Bool) {
  live overview = part.overview
  live day = locale.moment_date(@overview.stage_since)

  <div class="card stack" tabindex="-1" aria-live="polite">
    if not is_attended { <AgentUnavailable agent={@overview.agent}/> }
    match @overview.stage {
      :open | :returned => if part.may_change {
        <Finishing part={part}/>
      } else {
        <Submitting overview={@overview} is_attended={is_attended}/>
      }
      :submitted if not is_attended => <p>"Your household submitted it on {@day}."</p>
      :submitted => {
        <h2>"It's with {@overview.agent}"</h2>
        <p>"Your household submitted it on {@day}. We'll email you when there's an answer."</p>
      }
      :accepted => {
        <h2 class="success">"Your application was accepted"</h2>
        <p>"{@overview.agent} accepted it on {@day}. There's nothing more to do here."</p>
      }
      :withdrawn => {
        <h2>"This application is closed"</h2>
        <p>"It was withdrawn on {@day}."</p>
      }
    }
  </div>
}

view Finishing(part: Part) {
  live has_notes = part.returned.any(revision => revision.needs_answer())
  live is_ready = not @has_notes and coverage.is_complete(part.entries, part.overview.period)
  live decision = calls.deciding_on(part.overview.edition)
  live without_permission = part.entries
    .filter(entry => entry.rented_home()?.may_contact == false)
    .map(entry => entry.title())

  <h2>"Finish your part"</h2>
  <p>
    if @is_ready {
      "Every month is accounted for. Check your entries, and then tell your household that you're done."
    } else if @has_notes {
      "Change, remove or reply to each entry that was returned. Then you can finish again."
    } else {
      "You can finish once every month has one home or an explanation. Each entry is saved as you go."
    }
  </p>
  if not @without_permission.is_empty() {
    <p class="muted">
      "You haven't given permission to contact the landlord of {locale.list(@without_permission)}. You can finish without it."
    </p>
  }
  <button
    class.primary={@is_ready}
    disabled={not @is_ready}
    on.click={await Server.submitting.finish(part.overview.id, @decision.seen)}
  >
    "I've finished"
  </button>
}

view Submitting(overview: Overview, is_attended: Bool) {
  live unfinished = overview.adults.filter(adult => not adult.has_finished).map(adult => adult.name)

  fn submit() {
    detail = "{overview.agent} will read everyone's entries. Nobody can change them unless the application is returned."
    if await dialog.confirm("Submit this application?", detail: detail, accept: "Submit") {
      await Server.submitting.submit(overview.id)
    }
  }

  if @unfinished.is_empty() {
    <h2>"Everyone has finished"</h2>
    <p>
      "It hasn't been sent yet."
      if is_attended { " Any of you can submit it to {overview.agent}." }
    </p>
    <button class.primary={is_attended} disabled={not is_attended} on.click={await submit()}>
      "Submit application"
    </button>
  } else {
    <h2>"Your part is finished"</h2>
    <p>"The application is waiting for {locale.list(@unfinished)}."</p>
  }
  <button on.click={await Server.submitting.reopen(overview.id)}>"Reopen my part"</button>
}

pub view Housemates(overview: Overview) {
  <div class="card stack">
    <h2>"Your household"</h2>
    <ul class="list" aria-label="Household">
      for i, adult in overview.adults key i {
        <li>
          <Avatar name={adult.name}/>
          <div>
            {adult.name}
            if adult.is_me { " (you)" }
            <small><FinishedStatus has_finished={adult.has_finished}/></small>
          </div>
        </li>
      }
    </ul>
    <small class="muted">
      "Housemates see only whether you've finished. {overview.agent} sees your entries once they're submitted."
    </small>
  </div>
}

pub view FinishedStatus(has_finished: Bool) {
  <span class="status" class.success={has_finished}>
    if has_finished { "Finished" } else { "Not finished" }
  </span>
}
