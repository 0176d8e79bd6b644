// The adults on an application, whom its agent can add and remove.
import calls
import icons { Icon }
import widgets/dialog { AlertDialog }
import widgets/menus { Menu, MenuItem }
import widgets/toasts
import ../../src/managing
import ../../src/reviewing { Contact, Review }
import ./layout { DialogButtons, Field }
import ./next_step { FinishedStatus }

pub view HouseholdCard(review: Review) {
  var is_adding = false

  <div class="card stack">
    <h2>"Household"</h2>
    <ul class="list" aria-label="Household" tabindex="-1">
      // Removing one adult reopens the rest. Their rows start over, or they'd take that for someone
      // else's change, and stop her next removal.
      for adult in review.contacts {
        <ContactRow key={review.contacts.size} review={review} adult={adult}/>
      }
    </ul>
    if review.may_change {
      <button on.click={@is_adding = true}><Icon name={icons.user_plus}/>"Add an adult"</button>
    }
  </div>
  if @is_adding {
    <NewAdultDialog id={review.overview.id} on.close={@is_adding = false}/>
  }
}

view ContactRow(review: Review, adult: Contact) {
  live decision = calls.deciding_on(adult)

  action remind() {
    skip if running

    await Server.managing.remind(review.overview.id, adult.email)
    toasts.show("A reminder is on its way to {adult.name}.", kind: :success)
  }

  action remove() {
    skip if running

    detail = "They'll lose this application, and their draft will be erased. Everyone else will have to finish again."
    if await dialog.confirm(
      "Remove {adult.name}?",
      detail: detail,
      accept: "Remove",
      is_destructive: true,
    ) {
      await Server.managing.remove_adult(review.overview.id, @decision.seen)
    }
  }

  <li>
    <div>
      {adult.name}
      <small>{adult.email}</small>
      <FinishedStatus has_finished={adult.has_finished}/>
    </div>
    if review.may_change {
      <Menu class="ghost icon" aria-label="Options for {adult.name}">
        view label() { <Icon name={icons.ellipsis}/> }
        <MenuItem on.click={remind()}>"Send a reminder"</MenuItem>
        <MenuItem on.click={remove()}>"Remove from application"</MenuItem>
      </Menu>
    }
  </li>
}

view NewAdultDialog(id: Text, on.close) {
  <AlertDialog aria-label="New adult" on.close={on.close()}>
    <form
      on.submit={
        await Server.managing.add_adult(id, form)
        on.close()
      }
    >
      <h2>"Who else is applying?"</h2>
      <Field label="Their name" name="name" required autofocus autocomplete="off"/>
      <Field label="Their email" name="email" type="email" required autocomplete="off"/>
      <p class="muted">"Once they're added, everyone will have to finish again."</p>
      <DialogButtons accept="Invite" on.cancel={on.close()}/>
    </form>
  </AlertDialog>
}
