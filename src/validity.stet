// What's true of all the saved rows. No code that runs can call these, so they may look at any row.
part of state

pub spec fn State.draft(self, id: Text, adult_id: Text) -> History {
  @histories.row((id, adult_id))?.read(private_rows.read_as(adult_id)) else History {}
}

pub spec fn State.submitted(self, id: Text, round: Int) -> Submission? {
  try @submissions.row((id, round))?.read(private_rows.read_as(id))
}

pub spec fn State.notes(self, id: Text, round: Int, adult_id: Text) -> List<Correction> {
  @corrections.row((id, round, adult_id))?.read(private_rows.read_as(adult_id)) else []
}

// They have explained every month, and answered every note.
pub spec fn State.may_finish(self, id: Text, adult_id: Text) -> Bool {
  @applications.row(id) is some(saved)
    and @draft(id, adult_id).is_complete(saved.required())
    and every note in @notes(id, saved.round, adult_id) {
      @draft(id, adult_id).answers(note, saved.required())
    }
}

// Old data: this asks less, since it has to be true of those who finished on a space.
pub spec fn State.may_stay_finished(self, id: Text, adult_id: Text) -> Bool {
  @applications.row(id) is some(saved)
    and @draft(id, adult_id).may_stay_finished(@notes(id, saved.round, adult_id), saved.required())
}

// The first of these is the point, and the other two are what keeps it true.
pub spec fn State.is_valid(self) -> Bool {
  opaque

  @all_may_stay_finished() and @ids_are_distinct() and @notes_follow_submissions()
}

pub proof fn new_state_is_valid() { claim State {}.is_valid() }

pub spec fn State.all_may_stay_finished(self) -> Bool {
  every id: Text {
    if @applications.row(id) is some(saved) {
      every adult in saved.adults { not adult.has_finished or @may_stay_finished(id, adult.id) }
    }
  }
}

pub spec fn State.ids_are_distinct(self) -> Bool {
  every id: Text { @applications.row(id)?.has_distinct_adults() != false }
    and every key: (Text, Text) { @draft(key.0, key.1).is_numbered() }
}

pub spec fn State.notes_follow_submissions(self) -> Bool {
  every key: (Text, Int, Text) {
    @corrections.row(key) is none
      or (@applications.row(key.0) is some(saved) and key.1 <= saved.round)
  }
}
