// The dialog in which an agent changes what she's asking for.
import editing { Draft }
import widgets/dialog { AlertDialog }
import ../../src/applications { Overview }
import ../../src/managing
import ./layout { DialogButtons, Field }
import ./opening_screen { YearOptions }

pub view TermsEditor(overview: Overview, on.close) {
  var draft = Draft.of(overview.terms)

  <AlertDialog aria-label="Edit this application" on.close={on.close()}>
    <form
      edits={edit @draft}
      key={overview.id}
      on.submit={
        await Server.managing.change_terms(overview.id, form)
        on.close()
      }
    >
      <h2>"Edit this application"</h2>
      <Field label="Property" value={edit @draft.property} required/>
      <label>
        "Address history needed" <select value={edit @draft.years}><YearOptions/></select>
      </label>
      <p class="muted">
        "If you change the property or ask for more years, everyone will have to finish again."
      </p>
      <DialogButtons accept="Save" on.cancel={on.close()}/>
    </form>
  </AlertDialog>
}
