// An adult's own part of an application. Each export's `id` is the application's.
import calls { Edit, Seen }
import server/backend { Now, User }
import ../share/corrections { Revision }
import ../share/entries { Entry, EntryId, Explanation, Home, Question, Remark }
import ../share/timeline
import ./access
import ./application { Application }
import ./applications { Overview }
import ./moves { check_not_in_future }
import ./rules
import ./state { State }
import ./wording { check_words }

pub data Part {
  overview: Overview,
  entries: List<Entry>,
  returned: List<Revision>,
  may_change: Bool,
}

export query get(user: User, db: State, id: Text) -> Part {
  claim succeeds == (db.applications.row(id)?.has_adult(user.id) == true)

  // They're shown what would be submitted for them.
  claim if succeeds and db.applications.row(id) is some(asked) {
    result.overview.period == asked.period()
      and result.entries == db.draft(id, user.id).in_use(asked.period()).entries
  }

  saved = access.application_for(db, user, id, :household)
  own = access.own_history(db, user, id).in_use(saved.period())
  Part {
    overview: applications.overview(db, user, saved),
    entries: own.entries,
    returned: returned_entries(db, user, saved),
    may_change: saved.is_open_to(user.id),
  }
}

// The entries that the agent has returned since the last submission.
pub fn returned_entries(db: State, user: User, saved: Application) -> List<Revision> {
  returned = access.corrections_for(db, user, saved.id, saved.round, user.id)
  access.own_history(db, user, saved.id).revisions(returned, saved.period())
}

export mutation add_home(user: User, now: Now, edit db: State, id: Text, home: Home) {
  spec was = (old db).draft(id, user.id)
  claim if succeeds {
    db.draft(id, user.id).entries == was.entries + [Entry { id: was.next_id, content: :home(home) }]
  }

  var own = access.history_to_change(db, user, id)
  check_words(home.street, "street")
  check_words(home.city, "city")
  check_not_in_future(:caller, home.moved_in, home.moved_out, now)
  own.add_home(home)
  access.save_history(edit db, user, id, own)
}

export mutation change_home(
  user: User,
  now: Now,
  edit db: State,
  id: Text,
  entry_id: EntryId,
  change: Edit<Home>,
) -> Home {
  claim if succeeds {
    db.draft(id, user.id).entries.has(Entry { id: entry_id, content: :home(result) })
  }

  var own = access.history_to_change(db, user, id)
  :home(saved) = own.entry(entry_id).content else fail calls.invalid("That entry isn't a home.")
  home = change.over(saved)

  // Old data: text that's left as it was may have no letter or digit.
  if home.street != saved.street { check_words(home.street, "street") }
  if home.city != saved.city { check_words(home.city, "city") }
  check_not_in_future(:caller, home.moved_in, home.moved_out, now)
  own.change(entry_id, :home(home))
  prove rules.adds_only_words(db.draft(id, user.id), own)
  access.save_history(edit db, user, id, own)
  home
}

export mutation explain(user: User, edit db: State, id: Text, question: Question, text: Remark) {
  claim succeeds
    == ((old db).applications.row(id) is some(saved)
      and saved.is_open_to(user.id)
      and wording.has_words(text)
      and timeline.open_questions((old db).draft(id, user.id).entries, saved.required())
        .has(question))
  claim if succeeds {
    db.draft(id, user.id).entries.last()?.content == :explanation(Explanation { question, text })
  }

  var own = access.history_to_change(db, user, id)
  check_words(text, "remark")
  own.explain(
    Explanation { question, text },
    access.application_for(db, user, id, :household).period(),
  )
  prove rules.adds_only_words(db.draft(id, user.id), own)
  access.save_history(edit db, user, id, own)
}

export mutation change_explanation(
  user: User,
  edit db: State,
  id: Text,
  entry_id: EntryId,
  change: Edit<Remark>,
) -> Remark {
  var own = access.history_to_change(db, user, id)
  :explanation(saved) =
    own.entry(entry_id).content else fail calls.invalid("That entry isn't an explanation.")
  text = change.over(saved.text)

  // Old data: text that's left as it was may have no letter or digit.
  if text != saved.text { check_words(text, "remark") }
  own.change(entry_id, :explanation(Explanation { ..saved, text }))
  access.save_history(edit db, user, id, own)
  text
}

export mutation remove(user: User, edit db: State, id: Text, seen: Seen<Entry>) {
  var own = access.history_to_change(db, user, id)
  seen.check_unchanged(own.entry(seen.value.id))
  own.remove(seen.value.id)
  access.save_history(edit db, user, id, own)
}
