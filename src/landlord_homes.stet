// Follows a rented home from one submission to the next. Its links and its answer count only for as
// long as it stays the same home.
import ../share/entries { EntryId, Home }
import ../share/spacing { reads_the_same }
import ./application { Adult }
import ./landlord_rows { LinkKey, ReferenceKey }
import ./old_data
import ./submission { Submission }

// Whether `later`, which is the next submission, has the home that this entry of theirs was.
fn is_carried_over(
  earlier: Submission,
  later: Submission,
  adult: Adult,
  entry_id: EntryId,
) -> Bool {
  // Only the dates and the spaces may differ.
  claim result
    == (earlier.home_of(adult, entry_id) is some(was)
      and later.home_of(adult, entry_id) is some(it)
      and is_same_home(was, it)
      // Old data: in a submission from when spaces counted, only the dates may.
      and (later.ignores_spaces
        or (it.street, it.city, it.landlord) == (was.street, was.city, was.landlord)))

  was = earlier.home_of(adult, entry_id) else return false
  home = later.home_of(adult, entry_id) else return false
  home.has_same_details(was) and not old_data.spaces_set_it_apart(later, was, home)
}

spec fn is_same_home(home: Home, later: Home?) -> Bool {
  later is some(it)
    and reads_the_same(it.street, home.street)
    and reads_the_same(it.city, home.city)
    and reads_the_same(it.landlord, home.landlord)
    and (it.tenure, it.landlord_email) == (home.tenure, home.landlord_email)
    and it.may_contact == home.may_contact
}

// A rented home as it was last submitted. It's current if that was in the latest round.
pub data SubmittedHome { adult: Adult, entry_id: EntryId, since: Int, home: Home, is_current: Bool }

pub fn SubmittedHome.key(self, id: Str) -> ReferenceKey {
  ReferenceKey { application_id: id, adult_id: @adult.id, entry_id: @entry_id, since: @since }
}

// Returns none unless the agent may write to its landlord.
pub fn SubmittedHome.link_key(self, id: Str) -> LinkKey? {
  if not @home.may_contact { return none }
  address = "{try @home.landlord_email}"
  LinkKey { application_id: id, address, adult_id: @adult.id, entry_id: @entry_id }
}

// The first of the unbroken run of rounds that have this home, up to the last. Here and below,
// `rounds` is an application's submissions from the first on.
fn unchanged_since(adult: Adult, entry_id: EntryId, rounds: [Submission]) -> Int {
  require not rounds.is_empty()
  claim 1 <= result <= rounds.size
  claim every i in result..rounds.size {
    is_carried_over(rounds[i - 1], rounds[i], adult, entry_id)
  }

  claim result == 1 or not is_carried_over(rounds[result - 2], rounds[result - 1], adult, entry_id)

  for i in reverse 1..rounds.size {
    if not is_carried_over(rounds[i - 1], rounds[i], adult, entry_id) { return i + 1 }
  }

  1
}

pub fn current_home(adult: Adult, entry_id: EntryId, rounds: [Submission]) -> SubmittedHome? {
  home = try rounds.last()?.home_of(adult, entry_id)
  since = unchanged_since(adult, entry_id, rounds)
  SubmittedHome { adult, entry_id, since, home, is_current: true }
}

// If a home's key is one from the first `count` rounds, it was its key then too, and the home has
// been the same ever since. So a reference that has lost its home never gets it back.
pub proof fn set_aside_for_good(adult: Adult, entry_id: EntryId, rounds: [Submission], count: Int) {
  require 1 <= count <= rounds.size

  claim if current_home(adult, entry_id, rounds) is some(found) and found.since <= count {
    current_home(adult, entry_id, rounds[..count])?.since == found.since
      and every i in count - 1..rounds.size {
        is_same_home(found.home, rounds[i].home_of(adult, entry_id))
      }
  }

  if current_home(adult, entry_id, rounds) is some(latest) and latest.since <= count {
    same_throughout(latest.home, adult, entry_id, rounds, count - 1)
  }
}

proof fn same_throughout(
  home: Home,
  adult: Adult,
  entry_id: EntryId,
  rounds: [Submission],
  first: Int,
) {
  require 0 <= first < rounds.size and rounds[rounds.size - 1].home_of(adult, entry_id) == home
  require every i in first + 1..rounds.size {
    is_carried_over(rounds[i - 1], rounds[i], adult, entry_id)
  }

  claim every i in first..rounds.size { is_same_home(home, rounds[i].home_of(adult, entry_id)) }

  if first + 1 < rounds.size {
    same_throughout(home, adult, entry_id, rounds, first + 1)
    prove is_carried_over(rounds[first], rounds[first + 1], adult, entry_id)
    prove is_same_home(home, rounds[first + 1].home_of(adult, entry_id))
  }
}

// Their current homes, after those that a submission has changed or removed. There are none from
// before they were last added.
pub fn all_homes(adult: Adult, rounds: [Submission]) -> List<SubmittedHome> {
  var found = List<SubmittedHome>()
  for i, round in rounds {
    for entry in round.history_of(adult)?.entries else [] {
      home = entry.rented_home() else continue
      is_current = i == rounds.size - 1
      if not is_current and is_carried_over(round, rounds[i + 1], adult, entry.id) { continue }
      since = unchanged_since(adult, entry.id, rounds[..i + 1])
      found.push(SubmittedHome { adult, entry_id: entry.id, since, home, is_current })
    }
  }

  found
}
