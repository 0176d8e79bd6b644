// Mail that tells someone that it's their turn. It's queued in the change that causes it, and has
// only the property and a link, since housemates may share a mailbox.
import error
import json { Json }
import smtp
import server/backend { Tx }
import server/jobs
import server/members { Member, Members }
import server/rate
import ./application { Application }
import ./mail_settings { Mailer }
import ./outgoing_mail
import ./state { database }

pub table Occasion | subject: Str {
  added            | "Please add your address history"
  reminder         | "Your rental application is waiting for you"
  more_years       | "Your agent needs more of your address history"
  changed          | "Your rental application has changed, so you need to finish again"
  ready            | "Everyone has finished, so you can submit your application"
  submitted        | "An application is ready for your review"
  answered         | "A landlord has answered"
  returned         | "Your agent has asked for a correction"
  accepted         | "Your rental application was accepted"
  withdrawn        | "Your rental application was withdrawn"
}

// A mail may wait days for the relay, and by then the application can have moved on.
fn Occasion.still_holds(self, saved: Application, recipient_id: Str, accounts: Members) -> Bool {
  match self {
    :added | :more_years | :changed | :returned => saved.is_open_to(recipient_id)
    :reminder => saved.stage.is_with_household()
    :ready => saved.stage.is_with_household()
      and saved.has_everyone_finished()
      and saved.is_attended(accounts)
    :submitted => saved.stage is :submitted
    :answered | :accepted | :withdrawn => true
  }
}

data Notice {
  occasion: Occasion,
  application_id: Text,
  recipient_id: Text,
  link_follows: Bool = false,  // whether a link to choose a password was queued along with it
}

Notice is Json { is_saved = true }

data Notices {}

Notices is jobs.Queue {
  name = "notices"
  Value = Notice
}

// If the same mail is still waiting, this takes its place.
pub fn tell(
  edit tx: Tx,
  saved: Application,
  recipient_id: Str,
  occasion: Occasion,
  link_follows: Bool = false,
) {
  owner = "{saved.id} {recipient_id} {occasion.name}"
  Notices {}.remove_for(edit tx, owner)
  Notices {}.add(edit tx, owner, Notice {
    occasion,
    application_id: saved.id,
    recipient_id,
    link_follows,
  })
}

pub fn tell_household(edit tx: Tx, saved: Application, occasion: Occasion) {
  for adult in saved.adults { tell(edit tx, saved, adult.id, occasion) }
}

// Runs until the server stops. `account_mail.send_links` logs what's wrong with the settings.
pub fn send_queued() {
  (mailer, site_url) = (mail_settings.mailer(), mail_settings.site_url()) catch _ { return }
  Notices {}.run_calls(database, :one_peer, job => send(mailer, site_url, job.value))
}

fn send(mailer: Mailer, site_url: Href, notice: Notice) {
  saved = database.state().applications.get(notice.application_id) else return
  recipient = database.members().get(notice.recipient_id) else return
  if not notice.occasion.still_holds(saved, recipient.id, database.members()) { return }
  is_adult = saved.has_adult(recipient.id)
  if recipient.disabled or not (is_adult or saved.is_managed_by(recipient.id, recipient.role)) {
    return
  }

  link: Href = if is_adult { "{site_url}/apply/{saved.id}" } else { "{site_url}/review/{saved.id}" }
  address = smtp.Address.parse_international(recipient.name)
    else fail jobs.give_up(error.other("bad address"))
  text = body(notice, recipient, saved.terms.property, link)
  message = outgoing_mail.message(mailer, address, notice.occasion.subject, text)

  // An applicant can cause this one at will, by reopening and finishing. The rest need the agent.
  if notice.occasion is :ready {
    deliver_sparingly(mailer, message, "{saved.id} {saved.round} {recipient.id}")
  } else {
    deliver(mailer, message)
  }
}

const repeats = rate.Rate { name: "repeated mail", n: 1, per: 1h, burst: 3 }

// Drops the mail if too many with this key have just been sent. A try that fails doesn't count.
fn deliver_sparingly(mailer: Mailer, take message: smtp.Mail, key: Str) {
  receipt = rate.try_charge(repeats, key, 1) else return
  deliver(mailer, message) catch failure {
    rate.refund(repeats, take receipt)
    fail failure
  }

  rate.commit(take receipt)
}

fn deliver(mailer: Mailer, take message: smtp.Mail) {
  jobs.require_sent(outgoing_mail.try_deliver(mailer, message))
}

fn body(notice: Notice, recipient: Member, property: Str, link: Href) -> Text {
  var text = "{notice.occasion.subject}.\n\nThe application for {property} is here:\n{link}\n"
  if notice.occasion is not :added | :reminder { return text }
  if recipient.invited and not notice.link_follows {
    text.add(
      "\nTo choose a password, use the invitation that you have, or ask an admin for another.\n"
    )
  } else {
    text.add("\nIf you don't have a password yet, a second email lets you choose one.\n")
  }

  text
}
