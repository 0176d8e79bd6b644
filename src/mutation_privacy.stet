// The same for the mutations. Each one's reply or refusal is the same in both worlds, and they
// still look alike afterward, so no series of someone's own calls tells them apart. One function
// for them all is too much to prove, so add one here for a new mutation.
part of privacy

import calls { Edit, Seen }
import server/backend { Tx }
import ../share/answers { Answer }
import ../share/corrections { Revision }
import ../share/entries { Entry, EntryId, Home, Question, Remark }
import ./application { Terms }
import ./correcting
import ./managing
import ./submitting

// `user` is about to make a call about the application `id`.
pub type Worlds { this: State, that: State, this_tx: Tx, that_tx: Tx, user: User, id: Text }

spec fn Worlds.are_alike(self) -> Bool {
  look_alike(@this, @that, @user.id) and @this_tx.now == @that_tx.now
}

pub fn Worlds.add_home(edit self, home: Home) -> ProofOnly<Bool> fails nothing {
  proved require @are_alike()
  claim result

  here = outcome(() => my_part.add_home(@user, @this_tx.now, edit @this, @id, home))
  there = outcome(() => my_part.add_home(@user, @that_tx.now, edit @that, @id, home))
  proof_only(identical(here, there) and look_alike(@this, @that, @user.id))
}

pub fn Worlds.change_home(edit self, entry_id: EntryId, change: Edit<Home>) -> ProofOnly<Bool>
    fails nothing {
  proved require @are_alike()
  claim result

  here = outcome(() => my_part.change_home(@user, @this_tx.now, edit @this, @id, entry_id, change))
  there = outcome(() => my_part.change_home(@user, @that_tx.now, edit @that, @id, entry_id, change))
  proof_only(identical(here, there) and look_alike(@this, @that, @user.id))
}

pub fn Worlds.explain(edit self, question: Question, text: Remark) -> ProofOnly<Bool>
    fails nothing {
  proved require @are_alike()
  claim result

  here = outcome(() => my_part.explain(@user, edit @this, @id, question, text))
  there = outcome(() => my_part.explain(@user, edit @that, @id, question, text))
  proof_only(identical(here, there) and look_alike(@this, @that, @user.id))
}

pub fn Worlds.change_explanation(
  edit self,
  entry_id: EntryId,
  change: Edit<Remark>,
) -> ProofOnly<Bool> fails nothing {
  proved require @are_alike()
  claim result

  here = outcome(() => my_part.change_explanation(@user, edit @this, @id, entry_id, change))
  there = outcome(() => my_part.change_explanation(@user, edit @that, @id, entry_id, change))
  proof_only(identical(here, there) and look_alike(@this, @that, @user.id))
}

pub fn Worlds.remove(edit self, seen: Seen<Entry>) -> ProofOnly<Bool> fails nothing {
  proved require @are_alike()
  claim result

  here = outcome(() => my_part.remove(@user, edit @this, @id, seen))
  there = outcome(() => my_part.remove(@user, edit @that, @id, seen))
  proof_only(identical(here, there) and look_alike(@this, @that, @user.id))
}

pub fn Worlds.reply(edit self, seen: Seen<Revision>, text: Remark) -> ProofOnly<Bool>
    fails nothing {
  proved require @are_alike()
  claim result

  here = outcome(() => correcting.reply(@user, edit @this, @id, seen, text))
  there = outcome(() => correcting.reply(@user, edit @that, @id, seen, text))
  proof_only(identical(here, there) and look_alike(@this, @that, @user.id))
}

pub fn Worlds.finish(edit self, seen: Seen<Int>) -> ProofOnly<Bool> fails nothing {
  proved require @are_alike()
  claim result

  here = outcome(() => submitting.finish(@user, edit @this, edit @this_tx, @id, seen))
  prove if here is :refused(_) { identical(@this.applications, old @this.applications) }
  there = outcome(() => submitting.finish(@user, edit @that, edit @that_tx, @id, seen))
  prove if there is :refused(_) { identical(@that.applications, old @that.applications) }
  prove (here is :replied(_)) == (there is :replied(_))
  prove identical(here, there)
  prove identical(@this.applications.row(@id)?.adults, @that.applications.row(@id)?.adults)
  prove identical(@this.applications.row(@id), @that.applications.row(@id))
  prove identical(@this.applications, @that.applications)
  proof_only(identical(here, there) and look_alike(@this, @that, @user.id))
}

pub fn Worlds.reopen(edit self) -> ProofOnly<Bool> fails nothing {
  proved require @are_alike()
  claim result

  here = outcome(() => submitting.reopen(@user, edit @this, @id))
  there = outcome(() => submitting.reopen(@user, edit @that, @id))
  proof_only(identical(here, there) and look_alike(@this, @that, @user.id))
}

pub fn Worlds.submit(edit self) -> ProofOnly<Bool> fails nothing {
  proved require @are_alike() and @this.is_valid() and @that.is_valid()
  proved require identical(@this_tx.members, @that_tx.members)
  claim result

  here = outcome(() => submitting.submit(@user, edit @this, edit @this_tx, @id))
  prove if here is :refused(_) { identical(@this.applications, old @this.applications) }
  there = outcome(() => submitting.submit(@user, edit @that, edit @that_tx, @id))
  prove if there is :refused(_) { identical(@that.applications, old @that.applications) }
  prove (here is :replied(_)) == (there is :replied(_))
  prove identical(here, there)
  prove identical(@this.applications, @that.applications)
  proof_only(identical(here, there) and look_alike(@this, @that, @user.id))
}

pub fn Worlds.return_entry(
  edit self,
  email: Text,
  seen: Seen<Entry>,
  note: Remark,
) -> ProofOnly<Bool> fails nothing {
  proved require @are_alike()
  claim result

  here =
    outcome(() => correcting.return_entry(@user, edit @this, edit @this_tx, @id, email, seen, note))
  prove if here is :refused(_) { identical(@this.applications, old @this.applications) }
  there =
    outcome(() => correcting.return_entry(@user, edit @that, edit @that_tx, @id, email, seen, note))
  prove if there is :refused(_) { identical(@that.applications, old @that.applications) }
  prove (here is :replied(_)) == (there is :replied(_))
  prove identical(here, there)
  prove identical(@this.applications.row(@id)?.adults, @that.applications.row(@id)?.adults)
  prove identical(@this.applications.row(@id), @that.applications.row(@id))
  prove identical(@this.applications, @that.applications)
  proof_only(identical(here, there) and look_alike(@this, @that, @user.id))
}

pub fn Worlds.accept(edit self, seen: Seen<reviewing.Version>) -> ProofOnly<Bool> fails nothing {
  proved require @are_alike()
  claim result

  here = outcome(() => reviewing.accept(@user, edit @this, edit @this_tx, seen))
  there = outcome(() => reviewing.accept(@user, edit @that, edit @that_tx, seen))
  proof_only(identical(here, there) and look_alike(@this, @that, @user.id))
}

pub fn Worlds.withdraw(edit self, seen: Seen<reviewing.Version>) -> ProofOnly<Bool> fails nothing {
  proved require @are_alike()
  claim result

  here = outcome(() => reviewing.withdraw(@user, edit @this, edit @this_tx, seen))
  there = outcome(() => reviewing.withdraw(@user, edit @that, edit @that_tx, seen))
  proof_only(identical(here, there) and look_alike(@this, @that, @user.id))
}

pub fn Worlds.change_terms(edit self, change: Edit<Terms>) -> ProofOnly<Bool> fails nothing {
  proved require @are_alike()
  claim result

  here = outcome(() => managing.change_terms(@user, edit @this, edit @this_tx, @id, change))
  there = outcome(() => managing.change_terms(@user, edit @that, edit @that_tx, @id, change))
  proof_only(identical(here, there) and look_alike(@this, @that, @user.id))
}

pub fn Worlds.remove_adult(edit self, seen: Seen<reviewing.Contact>) -> ProofOnly<Bool>
    fails nothing {
  proved require @are_alike()
  claim result

  here = outcome(() => managing.remove_adult(@user, edit @this, edit @this_tx, @id, seen))
  prove if here is :refused(_) { identical(@this.applications, old @this.applications) }
  there = outcome(() => managing.remove_adult(@user, edit @that, edit @that_tx, @id, seen))
  prove (here is :replied(_)) == (there is :replied(_))
  prove identical(@this.applications, @that.applications)
  proof_only(identical(here, there) and look_alike(@this, @that, @user.id))
}

pub fn Worlds.ask(edit self, email: Text, seen: Seen<Entry>) -> ProofOnly<Bool> fails nothing {
  proved require @are_alike()
  claim result

  _ = same_submissions(@this, @that, @user, @id)
  here = outcome(() => references.ask(@user, edit @this, edit @this_tx, @id, email, seen))
  prove if here is :refused(_) { identical(@this, old @this) }
  there = outcome(() => references.ask(@user, edit @that, edit @that_tx, @id, email, seen))
  prove (here is :replied(_)) == (there is :replied(_))
  prove identical(here, there)
  proof_only(identical(here, there) and look_alike(@this, @that, @user.id))
}

// As for `link_hides_the_rest`, `user` doesn't come into it.
pub fn Worlds.respond(edit self, code: Text, answer: Answer) -> ProofOnly<Bool> fails nothing {
  proved require differ_only_in_drafts(@this, @that) and @this_tx.now == @that_tx.now
  proved require identical(@this_tx.members, @that_tx.members)
  claim result

  here = outcome(() => landlord.respond(edit @this, edit @this_tx, code, answer))
  there = outcome(() => landlord.respond(edit @that, edit @that_tx, code, answer))
  proof_only(identical(here, there))
}

pub fn Worlds.record(
  edit self,
  email: Text,
  seen: Seen<Entry>,
  change: Edit<Answer?>,
) -> ProofOnly<Bool> fails nothing {
  proved require @are_alike()
  claim result

  _ = same_submissions(@this, @that, @user, @id)
  here = outcome(() => references.record(@user, @this_tx.now, edit @this, @id, email, seen, change))
  there =
    outcome(() => references.record(@user, @that_tx.now, edit @that, @id, email, seen, change))
  proof_only(identical(here, there) and look_alike(@this, @that, @user.id))
}

pub fn Worlds.remove_record(
  edit self,
  email: Text,
  seen: Seen<references.Recorded>,
) -> ProofOnly<Bool> fails nothing {
  proved require @are_alike()
  claim result

  _ = same_submissions(@this, @that, @user, @id)
  here = outcome(() => references.remove_record(@user, edit @this, @id, email, seen))
  there = outcome(() => references.remove_record(@user, edit @that, @id, email, seen))
  proof_only(identical(here, there) and look_alike(@this, @that, @user.id))
}
