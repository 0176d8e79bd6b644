// Tells an agent where an application stands, and lets her accept or withdraw it.
import calls
import locale
import widgets/dialog
import ../../src/references { Findings }
import ../../src/reviewing { Review }

fn unconfirmed_homes(findings: [Findings]) -> Text {
  count = findings.sum(adult => adult.checks.count(check => check.status != :confirmed))
  if count > 0 {
    return "{count.with_noun("rented home isn't", "rented homes aren't")} confirmed. "
  }

  if findings.all(adult => adult.checks.is_empty()) {
    ""
  } else {
    "Every rented home is confirmed. "
  }
}

pub view Decision(review: Review, findings: List<Findings>) {
  live stage = review.overview.stage
  live day = locale.moment_date(review.overview.stage_since)
  live decision = calls.deciding_on(review.version)

  fn accept() {
    detail =
      "{unconfirmed_homes(findings)}The household will be told, and it can't be changed afterward."
    if await dialog.confirm("Accept this application?", detail: detail, accept: "Accept") {
      await Server.reviewing.accept(@decision.seen)
    }
  }

  fn withdraw() {
    detail = "The household will be told, and it can't be reopened."
    if await dialog.confirm(
      "Withdraw this application?",
      detail: detail,
      accept: "Withdraw",
      is_destructive: true,
    ) {
      await Server.reviewing.withdraw(@decision.seen)
    }
  }

  <div class="card stack" tabindex="-1" aria-live="polite">
    match @stage {
      :open | :returned => <Waiting review={review}/>
      :submitted => {
        <h2>"Ready for your review"</h2>
        <p>
          "Every required month is accounted for. Accept it, or return any entry that needs correcting."
        </p>
        <button class="primary" on.click={await accept()}>"Accept application"</button>
      }
      :accepted => <h2 class="success">"Accepted on {@day}"</h2>
      :withdrawn => <h2>"Withdrawn on {@day}"</h2>
    }
    if @stage is not :accepted | :withdrawn {
      <button class="ghost" on.click={await withdraw()}>"Withdraw application"</button>
    }
  </div>
}

view Waiting(review: Review) {
  live unfinished = review.contacts.filter(adult => not adult.has_finished).map(adult => adult.name)

  <h2>
    if review.overview.stage is :returned {
      "Returned for corrections"
    } else {
      "Waiting for the household"
    }
  </h2>
  if @unfinished.is_empty() {
    <p>"Everyone has finished, and one of them still has to submit it."</p>
  } else {
    <p>"Still to finish: {locale.list(@unfinished)}."</p>
  }
}
