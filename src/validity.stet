// What's true of all the saved rows. No code that runs can call these, so they may look at any row.
part of state

pub spec fn State.draft(self, id: Text, adult_id: Text) -> History {
  @histories.row((id, adult_id))?.read(private_rows.read_as(adult_id)) else History {}
}

pub spec fn State.submitted(self, id: Text, round: Int) -> Submission? {
  try @submissions.row((id, round))?.read(private_rows.read_as(id))
}

pub spec fn State.notes(self, id: Text, round: Int, adult_id: Text) -> List<Correction> {
  @corrections.row((id, round, adult_id))?.read(private_rows.read_as(adult_id)) else []
}

pub spec fn State.is_ready(self, id: Text, adult_id: Text) -> Bool {
  @applications.row(id) is some(saved)
    and @draft(id, adult_id).is_ready(@notes(id, saved.round, adult_id), saved.required())
}

pub spec fn State.answers_every_note(self, id: Text, adult_id: Text) -> Bool {
  @applications.row(id) is some(saved) and every note in @notes(id, saved.round, adult_id) {
    @draft(id, adult_id).answers(note, saved.required())
  }
}

// The first of these is the point, and the other two are what keeps it true.
pub spec fn State.is_valid(self) -> Bool {
  opaque

  @finished_are_ready() and @ids_are_distinct() and @notes_follow_submissions()
}

pub proof fn new_state_is_valid() { claim State {}.is_valid() }

pub spec fn State.finished_are_ready(self) -> Bool {
  every id: Text {
    if @applications.row(id) is some(saved) {
      every adult in saved.adults { not adult.has_finished or @is_ready(id, adult.id) }
    }
  }
}

pub spec fn State.ids_are_distinct(self) -> Bool {
  every id: Text { @applications.row(id)?.has_distinct_adults() != false }
    and every key: (Text, Text) { @draft(key.0, key.1).is_numbered() }
}

pub spec fn State.notes_follow_submissions(self) -> Bool {
  every key: (Text, Int, Text) {
    @corrections.row(key) is none
      or (@applications.row(key.0) is some(saved) and key.1 <= saved.round)
  }
}
