// The mail that brings a landlord his link. It names only the agent, since an adult may have
// mistyped the address.
import codec
import format { Flat }
import json { Json }
import smtp
import server/backend { Tx }
import server/jobs
import server/rules
import server/store
import ./access
import ./account
import ./landlord_rows { LinkKey, Request, RequestId, StoredLinkKey }
import ./mail_settings { Mailer }
import ./outgoing_mail
import ./state { database, State }

// Flat saves the request's fields beside the key, which is where queued letters have them.
data Letter { key: StoredLinkKey, request: Flat<RequestId> }

Letter is Json { is_saved = true }

data Letters {}

Letters is jobs.Queue {
  name = "letters"
  Value = Letter
}

pub fn queue(edit tx: Tx, key: LinkKey, request: Request) {
  letter = Letter { key: key.stored(), request: Flat(request.id()) }
  Letters {}.add(edit tx, key.application_id, letter)
}

// Runs until the server stops. `account_mail.send_links` logs what's wrong with the settings.
pub fn send_queued() {
  (mailer, site_url) = (mail_settings.mailer(), mail_settings.site_url()) catch _ { return }
  Letters {}.run(database, :one_peer, job => send(mailer, site_url, job), save)
}

type Delivery = sent | unwanted | lost

// The code is made here so that only its hash is ever saved. Each try has a new one.
fn send(mailer: Mailer, site_url: Href, job: jobs.Job<Letter>) -> Delivery {
  (key, request) = (LinkKey(job.value.key), job.value.request.value)
  address = smtp.Address.parse_international(key.address) else return give_up("bad address")
  code = codec.hex(Random.bytes(32))
  hash = access.hash_of(code)
  agent = match database.change(
    rules.no_caller(),
    (db, tx) => set_code(edit db, tx, key, request, hash),
  ) {
    :ended => return :unwanted
    :suspended => fail jobs.again_in(10m)
    :open(name) => name
  }

  text = body(agent, "{site_url}/landlord#{code}")
  message = outgoing_mail.message(mailer, address, "Please confirm a tenancy", text)
  verdict = outgoing_mail.try_deliver(mailer, message)
  jobs.require_sent(verdict) catch failure {
    if verdict is not :give_up(_, _) and not job.is_last_try { fail failure }
    return give_up("{failure}")
  }

  :sent
}

// Unlike `jobs.give_up`, this ends the job with an answer for `save`.
fn give_up(reason: LogLine) -> Delivery {
  Log.line("gave up on a landlord's mail: {reason}")
  :lost
}

fn save(edit db: State, edit _tx: Tx, letter: Letter, delivery: Delivery) {
  if delivery is :lost {
    access.mark_undelivered(edit db, LinkKey(letter.key), letter.request.value)
  }
}

// Old data: an earlier release had the queue itself give up a letter, which never reaches `save`.
pub fn mark_given_up() {
  failed =
    store.read_state(database.jobs(), queued => queued.stuck(Letters {}, most: Int.max_value()))
  for job in failed.filter(it => it.is_given_up) {
    database.change(rules.no_caller(), (db, tx) => {
      if Letters {}.cancel(edit tx, job) { save(edit db, edit tx, job.value, :lost) }
    })
  }
}

type LinkState = ended | suspended | open(agent: Text)

// A mail may wait days for the relay, and by then its link can have ended.
fn set_code(edit db: State, tx: Tx, key: LinkKey, request: RequestId, hash: Str) -> LinkState {
  var link = db.links.get(key.stored()) else return :ended
  if link.request.id() != request { return :ended }
  saved = access.open_link(db, key, tx.now)?.saved else return :ended
  if not saved.is_attended(tx.members) { return :suspended }

  link.code_hash = Text(hash)
  db.links.put(key.stored(), link)
  :open(account.name_of(db, saved.agent_id))
}

fn body(agent: Str, link: Href) -> Text {
  """
    {agent}, a rental agent, asks you to confirm a tenancy.

    An applicant gave this address as their landlord's. This link says who and where:
    {link}

    You need no account. The link works for up to 14 days, or until you answer. If you didn't expect this email, ignore it.

    """
}
