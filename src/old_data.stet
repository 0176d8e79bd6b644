// The allowances for what earlier releases saved. None is a rule for anything that's done today.
// Elsewhere, each is either a call to this module or has a comment that begins "Old data".
//
// **Spaces once answered a note.** Today they don't, as `History.answers` says, and a rule of the
// store holds whoever finishes to that. But whoever finished on a space has stayed finished, and a
// server won't start on rows that aren't valid. So saved rows are held only to `was_answered`, by
// way of `may_stay_finished`. The page's `outcome` shows such an entry as "Changed".
//
// **Spaces once made a different home.** Today they don't, as `Home.has_same_details` says. But a
// reference's key is worked out from all the submissions, so comparing old ones in today's way
// would move an answer or bring one back. `spaces_set_it_apart` compares those as it was done then.
//
// **A landlord's mail was once given up with nothing saved.** Today `landlord_mail.save` makes its
// home Not delivered. At each start, `landlord_mail.mark_given_up` does that for any letter that
// the queue itself gave up, as it did all of those. The queue keeps such letters for 30 days.
//
// **Text once needed no letter or digit.** Today new or changed text does. Old text still has to
// open, so `has_words` isn't a `where` on the types, and an edit may leave such text as it is.
//
// A field that was added later has a default, which older rows are read with. That's why a home
// from before `may_contact` has no permission.
import ../share/corrections { Correction }
import ../share/entries { Home }
import ../share/months { Span }
import ../share/timeline
import ./history { History }
import ./submission { Submission }

// This is `History.answers`, except that any edit will do, even one of spaces.
pub spec fn was_answered(note: Correction, draft: History, period: Span) -> Bool {
  not draft.entries.has(note.entry)
    or not timeline.is_needed(note.entry, draft.entries, period)
    or draft.replies.any(reply => reply.round == note.round and reply.entry_id == note.entry.id)
}

// A start checks the saved rows with this.
pub fn were_all_answered(notes: [Correction], draft: History, period: Span) -> Bool {
  claim result == every note in notes { was_answered(note, draft, period) }

  if notes.is_empty() { return true }
  in_use = timeline.in_use(draft.entries, period)
  notes.all(
    note => not in_use.has(note.entry)
      or draft.replies.any(reply => reply.round == note.round and reply.entry_id == note.entry.id)
  )
}

// Whether `later` was saved while spaces counted, and its `home` isn't typed just as it was.
pub fn spaces_set_it_apart(later: Submission, was: Home, home: Home) -> Bool {
  not later.ignores_spaces
    and (home.street, home.city, home.landlord) != (was.street, was.city, was.landlord)
}
