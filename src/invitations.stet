// Putting an adult on an application, which gives them an account if they have none.
import calls
import email { Email }
import server/backend { Staff, Tx }
import server/members { Member }
import server/password_reset
import ./application { Adult, Application, max_adults, UserName }
import ./notices
import ./roles { Role }
import ./state { database, State }

pub data Invitee { name: UserName, email: Email }

pub fn add_adult(
  staff: Staff,
  edit db: State,
  edit tx: Tx,
  edit saved: Application,
  invitee: Invitee,
) {
  if saved.adults.size >= max_adults {
    fail calls.invalid("An application can have up to {max_adults} adults.")
  }

  (member, link_follows) = account_for(staff, edit tx, "{invitee.email}")
  if member.id == saved.agent_id {
    fail calls.invalid("You can't be on your own application. Ask a colleague to open it.")
  }

  if saved.has_adult(member.id) {
    fail calls.invalid(
      "Each adult needs an email address of their own, and {invitee.email} is used twice."
    )
  }

  if not db.names.has(member.id) { db.names.put(member.id, invitee.name) }
  saved.adults.push(Adult {
    id: member.id,
    name: invitee.name,
    email: "{invitee.email}",
    added_in: saved.round,
  })

  notices.tell(edit tx, saved, member.id, :added, link_follows: link_follows)
}

// An applicant who hasn't chosen a password yet is mailed a new link for that. This returns their
// account, and whether they were.
pub fn account_for(staff: Staff, edit tx: Tx, address: Str) -> (Member, Bool) {
  if tx.members.by_name(address) is some(member) {
    if member.disabled {
      fail calls.invalid("An admin has disabled the account of {address}.")
    }

    if not member.invited or member.role != Role.applicant.rank() { return (member, false) }
  }

  (password_reset.invite(edit tx, address, members.as_staff(staff), database), true)
}
