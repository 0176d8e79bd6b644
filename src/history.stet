// One adult's draft of their part of an application, and the changes that they can make to it.
import calls
import ../share/corrections { Correction, Reply, Revision, revision_of }
import ../share/coverage
import ../share/entries { Content, Entry, EntryId, Explanation, Home }
import ../share/months { Span }
import ../share/timeline
import ./old_data

const max_homes = 100

pub data History { entries: List<Entry> = [], replies: List<Reply> = [], next_id: EntryId = 1 }

// Explanations and notes name entries by id, so no two may share one.
pub fn History.is_numbered(self) -> Bool {
  claim result == (every j, entry in @entries {
    entry.id < @next_id and every i in 0..j { @entries[i].id < entry.id }
  })

  for j, entry in @entries {
    if entry.id >= @next_id or (j > 0 and @entries[j - 1].id >= entry.id) { return false }
  }

  true
}

pub fn History.entry(self, id: EntryId) -> Entry {
  @entries.first_where(entry => entry.id == id)
    else fail calls.invalid("That entry has been removed.")
}

pub fn History.add_home(edit self, home: Home) {
  claim succeeds == ((old @entries).count(entry => entry.content is :home(_)) < 100)
  claim if succeeds {
    @entries == old @entries + [Entry { id: old @next_id, content: :home(home) }]
  }

  claim if (old self).is_numbered() { @is_numbered() }

  if @entries.count(entry => entry.content is :home(_)) >= max_homes {
    fail calls.invalid("You can enter up to {max_homes} homes.")
  }

  @add(:home(home))
}

pub fn History.explain(edit self, explanation: Explanation, period: Span) {
  // Any question that's asked can be answered, and that settles each of its months.
  claim succeeds == timeline.open_questions(old @entries, period).has(explanation.question)
  claim if succeeds {
    every month in period.first..=period.last {
      coverage.is_accounted_for(@entries, month)
        == (explanation.question.span.has(month) or coverage.is_accounted_for(old @entries, month))
    }
  }

  claim every entry in @entries {
    (old @entries).has(entry) or entry.content == :explanation(explanation)
  }

  claim identical(@replies, old @replies)
  claim if (old self).is_numbered() { @is_numbered() }

  if not timeline.open_questions(@entries, period).has(explanation.question) {
    fail calls.invalid(
      "Your timeline has changed, and no longer asks that. Take another look at it."
    )
  }

  // An explanation that's out of use is kept until now, or until they finish, so that it comes back
  // if a mistyped date is put right. Dropping those here leaves at most one for each month.
  @entries = timeline.in_use(@entries, period)
  @add(:explanation(explanation))
}

fn History.add(edit self, take content: Content) {
  @entries.push(Entry { id: @next_id, content })
  @next_id += 1
}

pub fn History.change(edit self, id: EntryId, content: Content) {
  claim @entries
    == (old @entries).map(entry => if entry.id == id { Entry { id, content } } else { entry })
  claim if (old self).is_numbered() { @is_numbered() }

  for edit entry in @entries {
    if entry.id == id { entry.content = content }
  }
}

pub fn History.remove(edit self, id: EntryId) {
  claim @entries == (old @entries).filter(entry => entry.id != id)
  claim if (old self).is_numbered() { @is_numbered() }

  @entries.retain(entry => entry.id != id)
}

pub fn History.set_reply(edit self, take reply: Reply) {
  claim if (old self).is_numbered() { @is_numbered() }

  @replies.retain(other => other.entry_id != reply.entry_id)
  @replies.push(reply)
}

// This is what the adult is shown, and so what's submitted.
pub fn History.in_use(self, period: Span) -> History {
  claim result.entries == timeline.in_use(@entries, period) and result.replies == @replies
  claim if @is_numbered() { result.is_numbered() }

  History { ..self, entries: timeline.in_use(@entries, period) }
}

// The entry that was returned has been changed by more than spaces, removed or replied to. An
// explanation that's no longer needed counts as removed.
pub spec fn History.answers(self, note: Correction, period: Span) -> Bool {
  not @entries.any(entry => entry.reads_as(note.entry))
    or not timeline.is_needed(note.entry, @entries, period)
    or @replies.any(reply => reply.round == note.round and reply.entry_id == note.entry.id)
}

pub spec fn History.is_complete(self, period: Span) -> Bool {
  opaque

  every month in period.first..=period.last { coverage.is_accounted_for(@entries, month) }
}

// What's true of everyone who has finished, under any release. It takes more to finish today, as
// `State.may_finish` says.
pub spec fn History.may_stay_finished(self, notes: [Correction], period: Span) -> Bool {
  opaque

  @is_complete(period) and every note in notes { old_data.was_answered(note, self, period) }
}

// This is why asking for fewer years needn't reopen anyone's part.
pub proof fn stays_finished_for_fewer_months(
  draft: History,
  notes: [Correction],
  period: Span,
  fewer: Span,
) {
  require period.first <= fewer.first and fewer.last <= period.last

  claim if draft.may_stay_finished(notes, period) { draft.may_stay_finished(notes, fewer) }
}

// This is why finishing can erase the explanations that aren't needed.
pub proof fn stays_finished_when_in_use(draft: History, notes: [Correction], period: Span) {
  claim if draft.may_stay_finished(notes, period) {
    draft.in_use(period).may_stay_finished(notes, period)
  }
}

// What has become of each entry that the agent returned.
pub fn History.revisions(self, notes: [Correction], period: Span) -> List<Revision> {
  claim result.size == notes.size
  claim if @is_numbered() {
    every i, note in notes { result[i].needs_answer() != @answers(note, period) }
  }

  shown = timeline.in_use(@entries, period)
  notes.map(note => revision_of(note, shown, @replies))
}
