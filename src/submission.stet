// A copy of what the adults had entered when the household submitted. The agent reads these, and
// never anyone's draft.
import ../share/coverage
import ../share/entries { Entry, EntryId, Home }
import ../share/months { Span }
import ./application { Adult }
import ./history { History }

pub data Statement { adult: Adult, history: History }

pub data Submission {
  at: Moment,
  period: Span,
  statements: List<Statement>,
  ignores_spaces: Bool = false,  // Old data: it's true of every new submission.
}

pub fn Submission.history_of(self, adult: Adult) -> History? {
  claim match result {
    some(found) => @statements.any(
      it => it.adult.id == adult.id and it.adult.added_in == adult.added_in and it.history == found
    )
    none => @statements.all(it => it.adult.id != adult.id or it.adult.added_in != adult.added_in)
  }

  @statements.first_where(statement => adult.continues(statement.adult))?.history
}

// Returns none unless that entry of theirs is a rented home.
pub fn Submission.home_of(self, adult: Adult, entry_id: EntryId) -> Home? {
  claim if result is some(home) {
    home.tenure is :rented
      and @history_of(adult)?.entries.has(Entry { id: entry_id, content: :home(home) }) == true
  }

  statement = try @statements.first_where(it => adult.continues(it.adult))
  (try statement.history.entries.first_where(entry => entry.id == entry_id)).rented_home()
}

// Whether it leaves no month of `period` unexplained for any of `adults`.
pub fn Submission.accounts_for(self, adults: [Adult], period: Span) -> Bool {
  claim result == every adult in adults {
    any statement in @statements {
      statement.adult.id == adult.id and every month in period.first..=period.last {
        coverage.is_accounted_for(statement.history.entries, month)
      }
    }
  }

  adults.all(adult => @statements.any(statement => {
    statement.adult.id == adult.id and coverage.is_complete(statement.history.entries, period)
  }))
}
