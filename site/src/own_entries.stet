// An adult's list of their own entries.
import calls
import widgets/dialog
import ../../share/entries { Entry }
import ../../share/timeline { Stretch }
import ../../src/my_part { Part }
import ./entry_card { EntryCard, latest_first }
import ./explanation_form { ExplanationEditor }
import ./home_form { HomeEditor }

pub view OwnEntries(part: Part) {
  live stretches = timeline.stretches(part.entries, part.overview.period)

  if part.entries.is_empty() {
    <p class="empty">
      if part.may_change {
        "Start with any home that you remember. The order doesn't matter."
      } else {
        "You haven't entered anything."
      }
    </p>
  }
  <ul class="entries" aria-label="Your entries" tabindex="-1">
    for entry in latest_first(part.entries) {
      <OwnEntry part={part} stretches={@stretches} entry={entry}/>
    }
  </ul>
}

view OwnEntry(part: Part, stretches: List<Stretch>, entry: Entry) {
  live id = part.overview.id
  live decision = calls.deciding_on(entry)
  var is_editing = false

  fn remove() {
    if await dialog.confirm("Remove “{entry.title()}”?", accept: "Remove", is_destructive: true) {
      await Server.my_part.remove(@id, @decision.seen)
    }
  }

  <EntryCard entry={entry} others={part.entries} stretches={stretches}>
    view buttons() {
      if part.may_change {
        <button class="small" aria-label="Edit {entry.title()}" on.click={@is_editing = true}>
          "Edit"
        </button>
        <button class="ghost small" aria-label="Remove {entry.title()}" on.click={await remove()}>
          "Remove"
        </button>
      }
    }
    if @is_editing {
      <EntryEditor id={@id} entry={entry} on.close={@is_editing = false}/>
    }
  </EntryCard>
}

pub view EntryEditor(id: Text, entry: Entry, on.close) {
  match entry.content {
    :home(home) => <HomeEditor id={id} entry_id={entry.id} home={home} on.close={on.close()}/>
    :explanation(explanation) => {
      <ExplanationEditor
        id={id}
        entry_id={entry.id}
        explanation={explanation}
        on.close={on.close()}
      />
    }
  }
}
