# Without Gaps

A household's rental application. An agent opens it and says how many years of addresses she needs. Each adult enters their homes in any order, sees them on a timeline, and is asked about every gap and overlap. Once all have finished, the household submits, and the agent accepts it or returns single entries with a note. Housemates see who has finished, and never what they entered.

    ADMIN_EMAIL=you@example.com ADMIN_PASSWORD=… stet run --watch    # http://127.0.0.1:8081
    stet prove --thorough
    stet test --thorough --scripts

Sign in as that admin, who is also an agent, and open an application. Each adult is mailed a link to choose a password, and `stet run` prints the mail. A built server needs the mail settings below, or SMTP=log to print it. Invite other agents under People. Admins can demote or disable each other. `--watch` and the tests need Node 22.15 or later, and some tests need Chromium.

NOTES.md has the rules and the open questions. Start reading at share/coverage.stet, which decides what's accounted for, and then src/state.stet and src/access.stet. The page is in site/.

## What's proved
The proofs are about calls that return. They trust Stet's store, and its sign-in to say who is calling.

**Saved data.** These hold for every mutation, even a new one, and are also checked on every write (src/state.stet):
- Nothing is submitted or accepted unless every required month of every adult has exactly one home or an explanation.
- An application keeps its agent and the month in which it was opened, and always has an adult. Only its agent changes the terms or the adults, and only while it's with the household.
- Nothing is submitted until every adult has finished, and changing the property or the adults reopens everyone's part. Nobody finishes for someone else, and no adult reopens a housemate's part.
- Nothing is submitted while its agent is disabled or is no longer an agent.
- Only an adult changes their draft, and only while their part is open. It's erased when the agent removes them, and only then.
- When an adult finishes, their draft keeps no explanation that they no longer need.
- A new or changed explanation, street, city, note or reply has a letter or a digit. Which characters count is only tested (src/wording.tests). That's the limit: whether the words make sense is for the agent to judge.
- A submission is saved only as one of the household submits. It's a fresh copy of each adult's draft, less the explanations that are no longer needed, and it never changes.
- Only an agent opens an application. Only its agent accepts, returns or withdraws it, and then only from the right stage. One that's accepted or withdrawn never changes.
- An entry that's returned to an adult is one of their own, from the latest submission. Its note is never changed or dropped while they're on the application.

**Finishing.** Whoever has finished has explained every month, and has changed, removed or replied to each entry that was returned to them. An explanation that's no longer needed counts as removed, and any edit counts as a change. Every mutation is proved to keep that true (src/validity.stet). It isn't checked on every write, but a new release checks the saved rows, and won't start on any that break it.

**Months** (share/):
- A home covers the months from moving in to moving out, both included. An explanation covers just its own months, and only for the homes that it names.
- The totals count each month once, however many homes it has.
- An adult is asked about just the months that stop them finishing, each of them once. An answer settles its months and no others.
- Leaving out the explanations that aren't needed keeps every home, and leaves each required month as well accounted for as it was.

**Fair requests work.** While their part is open, an adult can answer any question that the server has for them, in any text that has a letter or a digit. They can finish once nothing is left, just if the property and the adults haven't changed since the edition that their page names, and that erases nothing that they're shown. Any adult can submit once all have finished, if the agent can read it. A new home or answer goes into the draft as it was sent. An adult is sent the entries that would be submitted for them, and the agent those of the latest submission, for each adult who is still applying and isn't marked as a newcomer. She can accept only the round that she read, and a reply is saved only under a note with the words that its adult read.

**Privacy.** Hidden from someone are everyone else's drafts, and, unless they're its agent, an application's submissions and the notes to its other adults. So the agent never reads a draft.
- No reply or refusal depends on those, or on whether they exist. That's proved for the four queries about applications (src/privacy.stet) and for 14 mutations (src/mutation_privacy.stet). One of the queries, `unattended`, opens the store itself, so its proof is of the function that it hands the store to. A new export needs a proof of its own, and test/privacy_proofs.py fails if no proof calls it.
- For the other three, which open an application, add an adult and send a reminder, the compiler checks that they never look inside a private row. It also checks that only five functions anywhere can (src/main.stet).
- The lookup that calls begin with refuses a stranger just as if there were no such application.
- These proofs leave out timing, panics, mail and the exports for accounts. They count the application's own row as known, with its email addresses, and the accounts too, and they can't stop an agent from typing a housemate's address into a note.

## What's only checked at run time
- That only an agent sets someone else's name.

## What's only tested
- What the privacy proofs leave out, apart from timing. src/access.tests has strangers try each export, and src/privacy.tests plays scenes twice with different secrets. That includes a housemate's email address. Both print the few calls that they can't make up arguments for.
- That the other fair requests are accepted and do what was asked, the limit of 12 adults, and that no move is in the future.
- Which notes and changes each side is shown. Comparing two lists of entries is proved to miss no change, but picking the two is only tested, and so is marking an adult who is added again as a newcomer (src/rounds.tests).
- That the page asks the same questions as the server, and all that it shows. That includes the notice that an agent isn't available, and that the page finishes with the edition that it shows.
- That asking for fewer years, or saving with no change, reopens nobody.
- The mail and the accounts.
- That the largest household goes through on the built server (test/largest_household.py, which needs Python 3.9).

## Stet's parts
The page uses the look, data_table, diff_view, icons, avatar, dialog, toasts, menus, tooltips and relative_time. It leaves out tabs, so that the agent reads and prints every adult on one page. There's no part for charts, so the timeline is a CSS grid.

## Putting it online
Stet's pages are experimental.

For a hosting service, run `stet release --verify --target x86_64-linux-gnu` and then `stet deploy docker`, which adds a Dockerfile and out/backup. Ship everything in out/, and give it these settings. `stet doc DEPLOY BACKUPS` has the rest.
- HOST=0.0.0.0 serves other machines, and PORT is 8080 by default. HOSTS lists the names that people call it by, separated by commas, such as notes.example.com or a router's nas.lan or nas.fritz.box. The server refuses any other, apart from an address or a local name such as localhost.
- STET_BEHIND_PROXY=https says that a proxy in front of it handles TLS. With no proxy, as on a local network, set it to `none`. Passwords and cookies then travel unencrypted.
- DATA is the folder that it saves in, which has to be on a disk that lasts. After the first start, set DATA_THERE=1, so that it won't start empty if that disk is missing. Back it up with `out/backup --from FOLDER --to NEW_FOLDER`, and never with cp. Do that before an upgrade too, since an earlier release may refuse what a later one has saved.
- ADMIN_EMAIL and ADMIN_PASSWORD add an admin. Use an address that's yours, since its mail can reset the password. If no admin can sign in, a new address adds another.
- SMTP is the mail relay's HOST:PORT, and SMTP_LOGIN is user:password@HOST if it needs a login. MAIL_FROM is the sender's address, and SITE_URL is where a mail's links lead.
