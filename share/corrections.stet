// Entries that an agent has returned, and what has become of them.
import ./entries { Entry, EntryId, Remark }

// `entry` is as it was submitted in that round.
pub data Correction { round: Int, entry: Entry, note: Remark }

pub data Reply { round: Int, entry_id: EntryId, text: Remark }

// One entry as it was submitted and as it is now, with what each side has said about it.
pub data Revision { key id: EntryId, before: Entry?, after: Entry?, note: Text?, reply: Text? }

pub fn Revision.needs_answer(self) -> Bool {
  @note is not none and @reply is none and is_unchanged(@before, @after)
}

pub fn Revision.is_only_a_reply(self) -> Bool {
  @reply is not none and is_unchanged(@before, @after)
}

fn is_unchanged(before: Entry?, after: Entry?) -> Bool {
  (some(earlier), some(later)) = (before, after) else return before == after
  later.reads_as(earlier)
}

pub fn Revision.title(self) -> Text { @after?.title() else @before?.title() else "" }

pub fn revision_of(correction: Correction, entered: [Entry], replies: [Reply]) -> Revision {
  id = correction.entry.id
  reply = replies.first_where(it => it.round == correction.round and it.entry_id == id)
  Revision {
    id,
    before: correction.entry,
    after: find(entered, id),
    note: Text(correction.note),
    reply: reply.map(it => Text(it.text)),
  }
}

// The entries that were returned, and then any others that were added, changed or removed.
pub fn all_revisions(returned: [Revision], before: [Entry], after: [Entry]) -> List<Revision> {
  claim result.size >= returned.size and result[..returned.size] == returned

  // Nothing but spaces changes behind the agent's back.
  claim every id: EntryId {
    is_unchanged(find(before, id), find(after, id)) or result.any(it => it.id == id)
  }

  claim every other in result[returned.size..] { other.is_change_between(before, after) }

  var found: List<Revision> = returned
  both = before + after
  for done, entry in both {
    invariant every seen in both[..done] {
      is_unchanged(find(before, seen.id), find(after, seen.id)) or found.any(it => it.id == seen.id)
    }

    id = entry.id
    revision = Revision {
      id,
      before: find(before, id),
      after: find(after, id),
      note: none,
      reply: none,
    }

    if not is_unchanged(revision.before, revision.after) and found.all(it => it.id != id) {
      found.push(revision)
    }
  }

  found
}

spec fn Revision.is_change_between(self, before: [Entry], after: [Entry]) -> Bool {
  not is_unchanged(@before, @after) and @before == find(before, @id) and @after == find(after, @id)
}

fn find(entered: [Entry], id: EntryId) -> Entry? {
  claim match result {
    some(found) => found.id == id and entered.has(found)
    none => entered.all(entry => entry.id != id)
  }

  entered.first_where(entry => entry.id == id)
}
