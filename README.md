# Without Gaps

Without Gaps is a web app for a rental agency. It collects the address history of every adult in a household, and makes sure that no month is missing from it.

An agent opens an application and says how many years she needs. Each adult enters their homes in any order, sees them on a timeline, and is asked about every gap and overlap. Housemates see who has finished, but never what they entered. Once everyone has finished, the household submits, and the agent accepts it or returns single entries with a note.

If an adult gives permission, the agent can also check a rented home with its landlord, by a mailed link or by phone. When a landlord rings back, she can find the application by searching her list for the home's street, city, contact line or landlord's email.

## Try it
This example takes one application from opening to acceptance. Start the server from the project's folder:

    ADMIN_EMAIL=rita@example.com ADMIN_PASSWORD=try-it-at-home stet run

It saves in the folder data/, and prints each mail in the terminal instead of sending it.

1. **Rita opens an application.** Go to http://127.0.0.1:8080, and sign in as `rita@example.com` with the password `try-it-at-home`. She's an admin, and so an agent too, and her name is shown as Admin until she changes it under Account. Press **New application**, enter `4 Elm St` as the property, and ask for 10 years. Enter `Ann` and `ann@example.com` for the adult, and press **Open and invite**.
2. **Ann chooses a password.** Find the link with `/reset#` in the terminal, and open it in a private window, so that Rita stays signed in. Enter `anns-own-password`, and press **Set password** and then **Sign in with it**. Sign in as `ann@example.com`, and press **Open**.
3. **She enters her home.** Press **Add a home**, and enter `1 Oak` in `Salem`, where she moved in during March 2023. Leave **I still live here** ticked, and press **Save**.
4. **She explains the gap.** The timeline shows that the months before that are missing. Press **Explain**, enter `I lived abroad.`, and press **Save**.
5. **She submits.** Press **I've finished**, then **Submit application**, and then **Submit**. In a larger household, any adult can submit once all have finished.
6. **Rita asks for a correction.** In her window, press **Return** beside 1 Oak, enter `Which number?`, and press **Return entry**.
7. **Ann corrects it.** In her window, press **Correct it**, change the street to `12 Oak`, and press **Save**. Then finish and submit again.
8. **Rita accepts.** Reload her page, since a screen that has changed while it was open refuses the first press. It shows what Ann corrected. Press **Accept application**, and then **Accept**.

An admin invites other agents under People, and admins can demote or disable each other. NOTES.md has the rest of the rules.

## Limits
- Nobody signs up. An admin invites agents, and an adult is invited when an agent adds them.
- An application asks for 1 to 10 years, from 1 to 12 adults. An adult may enter up to 100 homes.
- An agent can ask about a home three times for each submission, and a landlord's link lasts 14 days.
- Nothing shows that whoever answers is really the landlord, since the adult gives the email or the phone number. Only an adult's exact address is refused, so bo+flat@example.com can be asked though Bo is bo@example.com.
- Mail is given up after three days of failing. If a landlord's is given up or refused, his home says "Not delivered". A bounce after the relay has taken the mail isn't seen.
- An explanation needs a letter or a digit. Whether it makes sense is for the agent to judge.
- Nothing stops an agent from typing a housemate's address into a note.

## What's proved
The proofs are about calls that return. They trust Stet's store, and its sign-in to say who is calling.

**No change to the saved data can break these rules,** even in code that's added later. They're also checked on every write (src/rules/).
- Nothing is submitted or accepted unless every required month of every adult has exactly one home or an explanation.
- Nothing is submitted unless its agent can read it, and every adult has finished since the property or the adults last changed.
- Nobody finishes for someone else or with a note unanswered, and no adult reopens a housemate's part.
- Only an adult edits their draft, and only while their part is open. It's erased when the agent removes them, and only then.
- A submission is a copy of the drafts, less the explanations that aren't needed, and it never changes.
- Only an application's agent changes its terms or its adults, returns an entry, accepts it or withdraws it. Once it's accepted or withdrawn, it never changes.
- An adult is only returned their own entries, and a note stays for as long as they're on the application.
- No landlord is asked, and no answer is saved, without permission for that home in the latest submission. No link is made to an adult's address.
- Only the agent asks a landlord, records an answer or removes a record. A landlord's own answer is saved only within 14 days of a request, and never changes.

**These are proved of the code that does the work.**
- An adult is asked about just the months that stop them finishing, and the totals count each month once.
- While their part is open, an adult can explain any gap or overlap. They can finish once nothing is left to explain or answer, if their screen shows the current property and adults. Any adult can then submit, once all have finished and while the agent is available.
- The agent is sent the latest submission's entries for each adult who is still on it, and can accept only the submission that she read.
- An answer is Confirmed, Differs or Denied just as NOTES.md says, and no month is backed twice.
- A link opens only by its code, within 14 days, and shows just the agent's name, the adult's name, and one home's street and city.
- A search finds only the agent's own applications, and lists only homes that match.

**Private things stay private.** Only its adult can read a draft, and only they and the agent can read a note. Only the agent can read a submission, or what a landlord was asked and has answered. For the six queries about applications and for 17 mutations, no reply or refusal depends on any of those that its caller can't read. A landlord's replies depend on no draft or note.

## What's only tested
- **Text.** The proofs take it on trust which characters are letters or digits, which edits are only of spaces, and how a search treats case, accents and punctuation.
- **Landlords.** It's only tested that a home is matched with its own requests and answer, which the limit of three depends on. So are the status that it's shown with, that answering takes the link's code, and that a link stays ended.
- **Other privacy.** It's only tested who learns an application's property, its stage, its adults' names and emails, and who has finished. So is that other homes and housemates don't affect a landlord's link, unless an adult has his address. Opening an application, adding an adult and reminding have no privacy proof, though the compiler checks that they read no draft, submission, note or answer. Two queries open the store themselves, and are proved only from there on. Whether timing gives anything away is neither proved nor tested.
- **Other requests.** It's only tested that the remaining fair requests work, that no move is in the future, and that a household has at most 12 adults. So are which notes and changes each side is shown, and that a search misses no application.
- **The page, the mail and the accounts.** All of these are only tested. That only an agent sets someone else's name is also checked on every write.
- **Size.** test/largest_household.py takes the largest household through the built server, with all of its landlords.

## Working on it

    stet prove --thorough
    stet test --thorough --scripts

The tests need Node 22.15 or later, Python 3.9 and Chromium. With Node, `stet run --watch` serves the app at http://127.0.0.1:8081, and follows your edits.

The server is in src/, the page is in site/, and what both use is in share/.

| To understand | Start at |
|-|-|
| Which months are accounted for | share/coverage.stet |
| What's saved, and its rules | src/state.stet, and then src/rules.stet |
| Who may see and do what | src/access.stet |
| Landlords | src/landlord_rows.stet |
| Searching | src/search.stet |
| The allowances for data from earlier releases | src/old_data.stet |
| The tests' set-up | src/helpers/households.tests |

## Stet's parts
The page uses the look, data_table, diff_view, icons, avatar, dialog, toasts, menus, tooltips and relative_time. It leaves out tabs, so that the agent reads and prints every adult on one page. There's no part for charts, so the timeline is a CSS grid.

## Putting it online
Stet's pages are experimental.

For a hosting service, run `stet release --verify --target x86_64-linux-gnu` and then `stet deploy docker`, which adds a Dockerfile and out/backup. Ship everything in out/, and give it these settings. `stet doc DEPLOY BACKUPS` has the rest.
- HOST=0.0.0.0 serves other machines, and PORT is 8080 by default. HOSTS lists the names that people call it by, separated by commas, such as notes.example.com or a router's nas.lan or nas.fritz.box. The server refuses any other, apart from an address or a local name such as localhost.
- STET_BEHIND_PROXY=https says that a proxy in front of it handles TLS. With no proxy, as on a local network, set it to `none`. Passwords and cookies then travel unencrypted.
- DATA is the folder that it saves in, which has to be on a disk that lasts. After the first start, set DATA_THERE=1, so that it won't start empty if that disk is missing. Back it up with `out/backup --from FOLDER --to NEW_FOLDER`, and never with cp. Do that before an upgrade too, since an earlier release may refuse what a later one has saved.
- ADMIN_EMAIL and ADMIN_PASSWORD add an admin. Use an address that's yours, since its mail can reset the password. If no admin can sign in, a new address adds another.
- SMTP is the mail relay's HOST:PORT, and SMTP_LOGIN is user:password@HOST if it needs a login. MAIL_FROM is the sender's address, and SITE_URL is where a mail's links lead.
