# Without Gaps

A household's rental application. An agent opens it and says how many years of addresses she needs. Each adult enters their homes in any order, sees them on a timeline, and is asked about every gap and overlap. Once all have finished, the household submits, and the agent accepts it or returns single entries with a note. Housemates see who has finished, and never what they entered.

    ADMIN_EMAIL=you@example.com ADMIN_PASSWORD=… stet run --watch    # http://127.0.0.1:8081
    stet prove --thorough
    stet test --thorough --scripts

Sign in as that admin, who is also an agent, and open an application. Each adult is mailed a link to choose a password, and `stet run` prints the mail. A built server needs the mail settings below, or SMTP=log to print it. Invite other agents under People. Admins can demote or disable each other. `--watch` and the tests need Node 22.15 or later, and some tests need Chromium.

NOTES.md has the rules and the open questions. Start reading at share/coverage.stet, which decides what's accounted for, and then src/state.stet and src/access.stet. The page is in site/.

## What's proved
For every mutation, and also checked on every write (src/state.stet):
- Nothing is submitted or accepted unless every required month of every adult has exactly one home or an explanation. Which months one entry covers, and which month an application was opened in, are only tested.
- Nothing is submitted until every adult has finished, and nobody can finish for someone else.
- Only an adult changes their draft, and only while their part is open. The agent can erase it by removing them.
- A saved submission never changes.
- Only an agent opens an application. Only the household submits it, only its agent accepts, returns or withdraws it, and then only from the right stage. One that's accepted or withdrawn never changes.

And for single functions:
- The totals of months count each month once, however many homes it has (`coverage.tally`).
- The query behind an applicant's screen gives the same reply whatever is in anyone else's draft (src/privacy.stet).
- The function that reads a submission gives it to nobody but its agent, and the one that reads notes to nobody but her and their adult. The compiler checks that only five functions can look inside those rows or a draft (src/main.stet).

## What's only tested
- That the other routes give away nothing about a housemate. src/privacy.tests plays scenes twice with different secrets, and compares the replies. It prints the few calls that it can't make up arguments for.
- That a complete application *can* be submitted, and that the submission has what the adults entered.
- That a returned entry has to be answered, and what the agent is shown of the changes.
- Cutting the timeline into gaps and overlaps, the mail, the accounts, and all that the page shows.

## Stet's parts
The page uses the look, data_table, diff_view, icons, avatar, dialog, toasts, menus, tooltips and relative_time. It leaves out tabs, so that the agent reads and prints every adult on one page. There's no part for charts, so the timeline is a CSS grid.

## Putting it online
Stet's pages are experimental.

For a hosting service, run `stet release --verify --target x86_64-linux-gnu` and then `stet deploy docker`, which adds a Dockerfile and out/backup. Ship everything in out/, and give it these settings. `stet doc DEPLOY BACKUPS` has the rest.
- HOST=0.0.0.0 serves other machines, and PORT is 8080 by default. HOSTS lists the names that people call it by, separated by commas, such as notes.example.com or a router's nas.lan or nas.fritz.box. The server refuses any other, apart from an address or a local name such as localhost.
- STET_BEHIND_PROXY=https says that a proxy in front of it handles TLS. With no proxy, as on a local network, set it to `none`. Passwords and cookies then travel unencrypted.
- DATA is the folder that it saves in, which has to be on a disk that lasts. After the first start, set DATA_THERE=1, so that it won't start empty if that disk is missing. Back it up with `out/backup --from FOLDER --to NEW_FOLDER`, and never with cp.
- ADMIN_EMAIL and ADMIN_PASSWORD add an admin. Use an address that's yours, since its mail can reset the password. If no admin can sign in, a new address adds another.
- SMTP is the mail relay's HOST:PORT, and SMTP_LOGIN is user:password@HOST if it needs a login. MAIL_FROM is the sender's address, and SITE_URL is where a mail's links lead.
