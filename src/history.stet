// One adult's draft of their part of an application, and the changes that they can make to it.
import calls
import ../share/corrections { Reply }
import ../share/entries { Content, Entry, EntryId, Explanation, Home }
import ../share/months { Span }
import ../share/timeline

const max_homes = 100

pub data History { entries: List<Entry> = [], replies: List<Reply> = [], next_id: EntryId = 1 }

pub fn History.entry(self, id: EntryId) -> Entry {
  @entries.first_where(entry => entry.id == id)
    else fail calls.invalid("That entry has been removed.")
}

pub fn History.add_home(edit self, home: Home) {
  if @entries.count(entry => entry.content is :home(_)) >= max_homes {
    fail calls.invalid("You can enter up to {max_homes} homes.")
  }

  @add(:home(home))
}

pub fn History.explain(edit self, explanation: Explanation, period: Span) {
  if not timeline.open_questions(@entries, period).has(explanation.question) {
    fail calls.invalid(
      "Your timeline has changed, and no longer asks that. Take another look at it."
    )
  }

  // An explanation that's out of use is kept until now, so that it comes back if a mistyped date is
  // put right. Dropping those here leaves at most one for each month.
  @entries = timeline.in_use(@entries, period)
  @add(:explanation(explanation))
}

fn History.add(edit self, take content: Content) {
  @entries.push(Entry { id: @next_id, content })
  @next_id += 1
}

pub fn History.change(edit self, id: EntryId, content: Content) {
  for edit entry in @entries {
    if entry.id == id { entry.content = content }
  }
}

pub fn History.remove(edit self, id: EntryId) { @entries.retain(entry => entry.id != id) }

pub fn History.set_reply(edit self, take reply: Reply) {
  @replies.retain(other => other.entry_id != reply.entry_id)
  @replies.push(reply)
}

// This is what the adult is shown, and so what's submitted.
pub fn History.in_use(self, period: Span) -> History {
  claim result.entries == timeline.in_use(@entries, period) and result.replies == @replies

  History { ..self, entries: timeline.in_use(@entries, period) }
}
