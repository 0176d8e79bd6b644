// An agent opens an application for a household.
import calls
import server/backend { After, Staff, Tx }
import server/private_rows
import ../share/months
import ./account_mail
import ./application { Application, Terms }
import ./invitations
import ./state { State }

pub type Invitee = invitations.Invitee

// Returns the application's id. Checking the mail settings needs a port, which a transaction can't
// use, so Opening's `save` is the transaction.
export mutation open(_: Staff, terms: Terms, adults: List<Invitee>) -> After<Opening, Text> {
  if adults.is_empty() { fail calls.invalid("Add at least one adult.") }
  account_mail.check_can_send()
  After(Opening { terms, adults })
}

data Opening { terms: Terms, adults: List<Invitee> } where not adults.is_empty()

Opening is backend.Change {
  fn save(self, staff: Staff, edit db: State, edit tx: Tx) -> Text {
    claim never uses private_rows.read_as

    id = tx.new_id()
    var opened = Application {
      id,
      agent_id: tx.user_id,
      terms: @terms,
      opened_in: months.month_at(tx.now),
      adults: [],
      stage_since: tx.now,
    }

    for added, invitee in @adults {
      invariant opened.adults.size == added
      invariant every adult in opened.adults { not adult.has_finished }

      invitations.add_adult(staff, edit db, edit tx, edit opened, invitee)
    }

    db.applications.insert(id, opened)
    id
  }
}
