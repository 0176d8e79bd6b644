// Tells an agent where an application stands, and lets her accept or withdraw it.
import calls
import locale
import widgets/dialog
import ../../src/references { Findings }
import ../../src/reviewing { Review }

// What landlords have said, for her to read before she accepts. Each sentence ends with a space.
fn landlords_summary(findings: [Findings]) -> Text {
  unconfirmed = findings.sum(adult => adult.checks.count(check => check.status != :confirmed))
  set_aside = findings.sum(adult => adult.set_aside.size)
  denials = findings.sum(adult => adult.set_aside.count(it => it.response.answer.tenancy is none))

  var summary = ""
  if unconfirmed > 0 {
    summary.add("{unconfirmed.with_noun("rented home isn't", "rented homes aren't")} confirmed. ")
  } else if denials == 0 and findings.any(adult => not adult.checks.is_empty()) {
    summary.add("Every rented home is confirmed. ")
  }

  if set_aside == 0 { return summary }
  summary.add("{set_aside.with_noun("answer was", "answers were")} set aside")
  if denials == 0 { return "{summary}. " }
  which = if set_aside == 1 { "it was" } else { denials.with_noun("of them was", "of them were") }
  "{summary}, and {which} “Never my tenant”. "
}

pub view Decision(review: Review, findings: List<Findings>) {
  live stage = review.overview.stage
  live day = locale.moment_date(review.overview.stage_since)
  live decision = calls.deciding_on(review.version)

  fn accept() {
    detail =
      "{landlords_summary(findings)}The household will be told, and it can't be changed afterward."
    if await dialog.confirm("Accept this application?", detail: detail, accept: "Accept") {
      await Server.reviewing.accept(@decision.seen)
    }
  }

  fn withdraw() {
    detail = "The household will be told, and it can't be reopened."
    if await dialog.confirm(
      "Withdraw this application?",
      detail: detail,
      accept: "Withdraw",
      is_destructive: true,
    ) {
      await Server.reviewing.withdraw(@decision.seen)
    }
  }

  <div class="card stack" tabindex="-1" aria-live="polite">
    match @stage {
      :open | :returned => <Waiting review={review}/>
      :submitted => {
        <h2>"Ready for your review"</h2>
        <p>
          "Every required month is accounted for. Accept it, or return any entry that needs correcting."
        </p>
        <button class="primary" on.click={await accept()}>"Accept application"</button>
      }
      :accepted => <h2 class="success">"Accepted on {@day}"</h2>
      :withdrawn => <h2>"Withdrawn on {@day}"</h2>
    }
    if @stage is not :accepted | :withdrawn {
      <button class="ghost" on.click={await withdraw()}>"Withdraw application"</button>
    }
  </div>
}

view Waiting(review: Review) {
  live unfinished = review.contacts.filter(adult => not adult.has_finished).map(adult => adult.name)

  <h2>
    if review.overview.stage is :returned {
      "Returned for corrections"
    } else {
      "Waiting for the household"
    }
  </h2>
  if @unfinished.is_empty() {
    <p>"Everyone has finished, and one of them still has to submit it."</p>
  } else {
    <p>"Still to finish: {locale.list(@unfinished)}."</p>
  }
}
