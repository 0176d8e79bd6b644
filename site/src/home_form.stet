// The dialogs that add a home and edit one. Housemates often share a computer, so nothing that's
// typed in them is kept on the device.
import editing { Draft }
import widgets/dialog { AlertDialog }
import ../../share/entries { EntryId, Home, Tenure }
import ../../share/months { calendar_month, CalendarMonth, Span }
import ../../src/my_part
import ./layout { DialogButtons, Field }
import ./move_fields { MoveFields }

// The dates that a new home's form starts with.
pub data Suggestion {
  moved_in: CalendarMonth? = none,
  moved_out: CalendarMonth? = none,
  is_current: Bool,
}

// The start of the period says nothing about when someone moved in, so that isn't suggested.
pub fn Suggestion.to_fill(gap: Span, period: Span) -> Suggestion {
  Suggestion {
    moved_in: if gap.first > period.first { calendar_month(gap.first) } else { none },
    moved_out: if gap.last < period.last { calendar_month(gap.last) } else { none },
    is_current: gap.last == period.last,
  }
}

pub view NewHomeDialog(id: Text, suggestion: Suggestion, on.close) {
  var draft = Draft<Home>.blank().preset((edit new) => {
    if suggestion.moved_in is some(month) { new.moved_in.set(month) }
    if suggestion.moved_out is some(month) { new.moved_out.set(month) }
    new.moved_out.switch(not suggestion.is_current)
  })

  <AlertDialog aria-label="New home" on.close={on.close()}>
    <form
      edits={edit @draft}
      key={id}
      data-never-store=""
      on.submit={
        await Server.my_part.add_home(id, form)
        on.close()
      }
    >
      <h2>"Where did you live?"</h2>
      <HomeFields home={edit @draft}/>
      <DialogButtons accept="Save" on.cancel={on.close()}/>
    </form>
  </AlertDialog>
}

pub view HomeEditor(id: Text, entry_id: EntryId, home: Home, on.close) {
  var draft = Draft.of(home)

  <AlertDialog aria-label="Edit this home" on.close={on.close()}>
    <form
      edits={edit @draft}
      key={entry_id}
      data-never-store=""
      on.submit={
        await Server.my_part.change_home(id, entry_id, form)
        on.close()
      }
    >
      <h2>"Edit this home"</h2>
      <HomeFields home={edit @draft}/>
      <DialogButtons accept="Save" on.cancel={on.close()}/>
    </form>
  </AlertDialog>
}

view HomeFields(edit home: Draft<Home>) {
  live is_rented = @home.tenure.value() == :rented

  fn follow_kind() {
    if @is_rented { return }
    @home.landlord_email.set(none)
    @home.may_contact.set(false)
  }

  <Field label="Street address" value={edit @home.street} required autofocus autocomplete="off"/>
  <Field label="City, state or country" value={edit @home.city} required autocomplete="off"/>
  <MoveFields
    moved_in={edit @home.moved_in}
    moved_out={edit @home.moved_out}
    staying="I still live here"
  />
  <label>
    "Kind of home"
    <select value={edit @home.tenure} on.change={follow_kind()}>
      for tenure in Tenure.all { <option value={tenure.name}>{tenure.label}</option> }
    </select>
  </label>
  <Field
    label="Landlord or contact (optional)"
    value={edit @home.landlord}
    placeholder={if @is_rented { "A name and a phone" } else { "A name, and a phone or email" }}
    autocomplete="off"
  />
  if @is_rented {
    <Field
      label="Landlord's email (optional)"
      value={edit @home.landlord_email}
      type="email"
      autocomplete="off"
    />
    <div>
      <label>
        <input type="checkbox" checked={edit @home.may_contact}/>
        "My agent may contact this landlord"
      </label>
      <small class="muted">
        "Your agent goes by what was last submitted, so unticking takes effect once it's submitted."
      </small>
    </div>
  }
}
