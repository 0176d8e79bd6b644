# Without Gaps

A household's rental application. An agent opens it and says how many years of addresses she needs. Each adult enters their homes in any order, sees them on a timeline, and is asked about every gap and overlap. Once all have finished, the household submits, and the agent accepts it or returns single entries with a note. Housemates see who has finished, and never what they entered. With an adult's permission, the agent can check a rented home with its landlord, by a mailed link or by phone. Nothing shows that whoever answers is really the landlord: the adult gives the email or the phone number, and only an adult's own exact address is refused. If the relay refuses a landlord's mail, or it's given up, the home says "Not delivered". That has two limits: a bounce after the relay has taken the mail isn't seen, and mail is given up after three days of failing. When a landlord rings back, her list's search finds the application by the home's street, city, contact line or landlord's email.

    ADMIN_EMAIL=you@example.com ADMIN_PASSWORD=… stet run --watch    # http://127.0.0.1:8081
    stet prove --thorough
    stet test --thorough --scripts

Sign in as that admin, who is also an agent, and open an application. Each adult is mailed a link to choose a password, and `stet run` prints the mail. A built server needs the mail settings below, or SMTP=log to print it. Invite other agents under People. Admins can demote or disable each other. `--watch` and the tests need Node 22.15 or later, and some tests need Chromium.

NOTES.md has the rules. Start reading at share/coverage.stet, which decides what's accounted for, and then src/state.stet and src/access.stet. For landlords, start at src/landlord_rows.stet, and for searching at src/search.stet. The page is in site/.

## Limits
- Nobody signs up. An admin invites agents, and an adult is invited when an agent adds them.
- An application asks for 1 to 10 years, from 1 to 12 adults. An adult may enter up to 100 homes.
- An agent can ask about a home three times for each submission, and a landlord's link lasts 14 days.

## What's proved
The proofs are about calls that return. They trust Stet's store, and its sign-in to say who is calling.

**Saved data.** These hold for every mutation, even a new one, and are also checked on every write (src/state.stet):
- Nothing is submitted or accepted unless every required month of every adult has exactly one home or an explanation.
- An application keeps its agent and the month in which it was opened, and always has an adult. Only its agent changes the terms or the adults, and only while it's with the household.
- Nothing is submitted until every adult has finished, and changing the property or the adults reopens everyone's part. Nobody finishes for someone else, and no adult reopens a housemate's part.
- Nothing is submitted while its agent is disabled or is no longer an agent.
- Only an adult changes their draft, and only while their part is open. It's erased when the agent removes them, and only then.
- When an adult finishes, their draft keeps no explanation that they no longer need.
- A new or changed explanation, street, city, note or reply has a letter or a digit. Which characters count is only tested (src/wording.tests). That's the limit: whether the words make sense is for the agent to judge.
- A submission is saved only as one of the household submits. It's a fresh copy of each adult's draft, less the explanations that are no longer needed, and it never changes.
- Only an agent opens an application. Only its agent accepts, returns or withdraws it, and then only from the right stage. One that's accepted or withdrawn never changes.
- An entry that's returned to an adult is one of their own, from the latest submission. Its note is never changed or dropped while they're on the application.

**Landlords.** These too hold for every mutation and job, and are checked on every write (src/rules/landlords.stet):
- No request, link or answer is saved unless the application is submitted or returned, the adult is still on it, and their latest submission gives permission for that home. A link is only for the email that it gives.
- Only the agent asks, records or removes a record. She can't ask about a home that's answered, or more than three times in a round. Finding the home's earlier requests and its answer is only tested.
- No link is made to an adult's address, and adding an adult removes the links to theirs.
- A landlord's answer is saved only within 14 days of a request, while the agent is available. It's never changed or removed.
- Once a home is answered for, even by a record that she then removes, no landlord's answer is saved for it until she asks again.

These are proved of the functions that do the work (share/answers.stet, src/landlord_homes.stet and src/landlord.stet):
- An answer is Denied, Confirmed or Differs just as NOTES.md says. A backed month counts once, and only if a home and the answer that's paired with it both cover it.
- Once a submission removes a home or changes more than its dates and its spaces, it counts as a different home, even if it's changed back. That's what sets its answer aside for good. In a submission that an earlier release saved, spaces do that too. It's only tested that a new submission isn't taken for one of those, which edits are just of spaces (src/spacing.tests), and that each home is then shown with the right answer.
- A link opens only by its code, within 14 days, while the agent is available and the latest submission gives permission and that address. It shows just the agent's name, the adult's name, and that home's street and city. That answering takes the code too is only tested, and so is that a link ends, for good, once its home is answered for, is asked about again or counts as a different home.

**Finishing.** Whoever has finished has explained every month, and has changed, removed or replied to each entry that was returned to them. An explanation that's no longer needed counts as removed, and any edit since the submission counts as a change, even one from before the note was written. Every mutation is proved to keep that true (src/validity.stet). It isn't checked on every write, but a new release checks the saved rows, and won't start on any that break it. That rule takes a space for an edit, since earlier releases did. A second, which is proved for every mutation and checked on every write, says that nobody now finishes with only spaces for an answer. Telling which edits are just of spaces is only tested.

**Months** (share/):
- A home covers the months from moving in to moving out, both included. An explanation covers just its own months, and only for the homes that it names.
- The totals count each month once, however many homes it has.
- An adult is asked about just the months that stop them finishing, each of them once. An explanation settles its months and no others.
- Leaving out the explanations that aren't needed keeps every home, and leaves each required month as well accounted for as it was.

**Searching** (src/search.stet):
- A search of homes finds only the agent's own applications.
- A submission matches just if an adult who is still on it has one home with every word in its street, city, contact line or landlord's email, or in that adult's name. One to three homes are listed, and each of them matches.
- It's only tested that all of her applications are searched, each by its latest submission. So are the homes' order and the count in "and 2 more". A word is proved to match as it's typed, by its bare form or by its digits, but taking the punctuation out of a word or a field is only tested. Splitting the words, and ignoring case and accents, are left to Stet's libraries.

**Fair requests work.**
- While their part is open, an adult can explain any gap or overlap that's left, in any text that has a letter or a digit. A new home or explanation is saved as it was sent.
- They can finish once nothing is left to explain or answer, unless the property or the adults have changed since their page showed them. Finishing erases nothing that they're shown.
- Any adult can submit once all have finished, if the agent is available.
- An adult is sent the entries that would be submitted for them. The agent is sent those of the latest submission, less any adult who has been removed since. That this holds if she adds them again is only tested.
- She can accept only the submission that she read, and a reply is saved only under a note with the words that its adult read.

**Privacy.** Nobody else can read an adult's draft, not even the agent. Only an application's agent can read its submissions, and what its landlords were asked or have answered, or that their mail wasn't delivered. A note is read only by her and the adult that it's for.
- No reply or refusal depends on anything of that kind that its caller can't read, or on whether it exists. That's proved for the six queries about applications (src/privacy.stet) and for 17 mutations (src/mutation_privacy.stet). A new export needs a proof of its own, and test/privacy_proofs.py fails if no proof calls it.
- Whoever has a link's code is taken for its landlord. What he's sent, as he opens his link or answers, doesn't depend on any draft or note. It's only tested that other homes and housemates don't affect whether his link opens, unless an adult has his address.
- For the other three mutations, which open an application, add an adult and send a reminder, the compiler checks that they never look inside a private row. It also checks that only seven functions anywhere can (src/main.stet). That check leaves out landlords' links, which adding an adult can remove, and the other two don't touch.
- A stranger who asks for an application's screen is refused. The lookup that such calls share answers just as if there were no such application.
- Apart from that, the proofs don't cover who learns an application's property, its stage, its adults' names and emails, or who has finished. So it's only tested that your list has just your own applications, and that housemates aren't sent each other's email.
- The proofs also leave out timing, panics, mail and the accounts, and they can't stop an agent from typing a housemate's address into a note. Two queries, `unattended` and the landlord's, open the store themselves, so their proofs are of the functions that they hand it to.

## What's only checked at run time
- That only an agent sets someone else's name.

## What's only tested
- What the privacy proofs leave out, apart from timing. src/access.tests has strangers try each export, and src/privacy.tests plays scenes twice with different secrets. Both print the few calls that they can't make up arguments for.
- That the other fair requests are accepted and do what was asked, the limit of 12 adults, and that no move is in the future.
- Which notes and changes each side is shown. Comparing two lists of entries is proved to miss no change but of spaces. Picking the two is only tested, and so is marking an adult who is added again as a newcomer (src/rounds.tests).
- That the page asks the same questions as the server, and all that it shows. That includes the notice that an agent isn't available, and that "I've finished" is for the property and the adults that are on the screen.
- That a search still finds what a row itself says, lists no application twice, and lists homes only on a row that nothing else found. So is that it changes nothing and mails nobody (src/desk.tests).
- That asking for fewer years, or saving with no change, reopens nobody.
- That a fair request, answer or record is accepted, and that an answer's dates and comment follow the rules. So is which status and which answer each home is shown with, what's listed as set aside or hidden, and that asking again ends the earlier link (src/references.tests, src/landlord_homes.tests and src/landlord.tests).
- What the Accept dialog says of landlords (src/decision.tests and site/src/decision.tests).
- That a removed record leaves its home as it was, and that removing is refused if the record has changed (src/references_model.tests and src/references.tests).
- That a home is Not delivered just if its latest mail was refused or given up (src/landlord_mail.tests).
- That a link which has ended or is suspended looks like a made-up one, and that only its code's hash is saved.
- The mail and the accounts. That includes that a landlord's mail goes only to a link that's still open, and names only the agent.
- That the largest household goes through on the built server, with all of its landlords and a search of its homes (test/largest_household.py, which needs Python 3.9).

## Stet's parts
The page uses the look, data_table, diff_view, icons, avatar, dialog, toasts, menus, tooltips and relative_time. It leaves out tabs, so that the agent reads and prints every adult on one page. There's no part for charts, so the timeline is a CSS grid.

## Putting it online
Stet's pages are experimental.

For a hosting service, run `stet release --verify --target x86_64-linux-gnu` and then `stet deploy docker`, which adds a Dockerfile and out/backup. Ship everything in out/, and give it these settings. `stet doc DEPLOY BACKUPS` has the rest.
- HOST=0.0.0.0 serves other machines, and PORT is 8080 by default. HOSTS lists the names that people call it by, separated by commas, such as notes.example.com or a router's nas.lan or nas.fritz.box. The server refuses any other, apart from an address or a local name such as localhost.
- STET_BEHIND_PROXY=https says that a proxy in front of it handles TLS. With no proxy, as on a local network, set it to `none`. Passwords and cookies then travel unencrypted.
- DATA is the folder that it saves in, which has to be on a disk that lasts. After the first start, set DATA_THERE=1, so that it won't start empty if that disk is missing. Back it up with `out/backup --from FOLDER --to NEW_FOLDER`, and never with cp. Do that before an upgrade too, since an earlier release may refuse what a later one has saved.
- ADMIN_EMAIL and ADMIN_PASSWORD add an admin. Use an address that's yours, since its mail can reset the password. If no admin can sign in, a new address adds another.
- SMTP is the mail relay's HOST:PORT, and SMTP_LOGIN is user:password@HOST if it needs a login. MAIL_FROM is the sender's address, and SITE_URL is where a mail's links lead.
