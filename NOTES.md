# Notes

## Open questions about the spec
- Not delivered lasts until the agent records an answer, but a home whose record is removed shows what
  it did before. For now it's Not delivered again, since No answer would say that he had been reached.
- An adult may have finished before the upgrade with only a space for an answer to a note. For now they
  stay finished and can submit. Should their part be reopened?

## Rules that must always hold
Who may see and do what:
- An **applicant** sees the applications that they're on, their own entries, and the agent's notes on
  those. Of a housemate they see the name and whether they've finished, and never what they entered.
- An **agent** opens applications, and sees only her own. She reads what was submitted, and never a
  draft, and accepts it or returns entries. She's never an adult on an application of her own.
- An **admin** is an agent who also manages accounts. That doesn't show them anyone's entries, though
  withdrawing an invitation is refused if that person is on an application.
- A **landlord** has no account. His link shows the agent's name, the adult's name, and one home's
  street and city, and nothing about dates, other homes, housemates or drafts.
- Only an application's agent can learn what a landlord was asked, whether it was delivered, or what he
  has answered.
- Anyone else can't tell that an application exists.

What happens to an application:
1. It can't be submitted while any required month is unexplained for any adult.
2. It can't be submitted until every adult has said that they've finished.
3. Overlapping homes never count a month twice.
4. Nobody but me changes my entries, and I can't while I've finished or the application is closed.
5. A submission is a copy of what each adult had entered, and is never changed. Corrections go in a
   new one.
6. Only its agent accepts an application or returns an entry, and only one that was submitted.
7. An application that's accepted or withdrawn stays as it is.
8. An application keeps its agent and the month in which it was opened, and always has an adult. Only
   its agent changes its terms or its adults, and no adult reopens a housemate's part.
9. Whoever has finished has no month unexplained and no returned entry unanswered.
10. An entry is returned only to the adult who submitted it, and its note stays as long as they do.
11. A reply is saved only as the answer to the note that its adult had read.
12. Nothing is submitted unless every adult has finished since the property or the adults last changed.
13. Nothing is submitted while its agent can't read it.
14. No landlord is asked, and no answer is saved, without that adult's permission for that home in the
    latest submission.
15. No month is backed twice, and answers never change what's accounted for.
16. A landlord's own answer is never changed or removed, and one that has been set aside never counts
    again.
17. A link that has ended never opens again.
18. Searching homes only adds to what the agent's search finds, and no application is listed twice.
19. Searching changes nothing and mails nobody.

## Other rules that a user would notice
- Nobody signs up. An admin invites agents, and an adult is invited when an agent adds them.
- An application asks for 1 to 10 years, from 1 to 12 adults. An adult may enter up to 100 homes.
- Twelve months are required for each year, ending with the month (in UTC) in which the application
  was opened. They don't move on with the calendar, so waiting never opens a new gap.
- A home covers the month of moving in and the month of moving out. Neither may be in the future.
- A month is *unexplained* if it has no home or several, and the adult hasn't said why. So the month
  of a move is an overlap, and one press answers it: "That's the month I moved".
- An explanation is about certain months and certain homes. If a gap grows, or a different set of
  homes overlaps, the adult is asked about what it doesn't cover. One that's no longer needed isn't
  shown or submitted.
- A new or changed explanation, street, city, note or reply needs at least one letter or digit, of any
  script (Unicode's L or Nd, but not a Hangul filler). Otherwise it's refused at its field. Text that's
  already saved still opens and counts, and the rest of its entry can be changed without it.
- An explanation that's no longer needed comes back if a mistyped date is put right, until its adult
  finishes or explains something else. That erases it, so they're asked again if the gap returns. One
  that's still needed for any of its months is kept whole, and covers the rest again if they reopen.
- An adult who has finished can reopen their part until the household submits. Any adult may submit.
- Returning an entry reopens that adult's part. They can't finish until they've changed the entry,
  removed it or replied. The agent then sees every entry that changed, whether she returned it or not.
  All of a newcomer's entries are listed as added.
- Spaces at either end of a street, city, contact line or explanation, or doubled within it, are saved as
  typed but are no change. They don't answer a note, end a link or set an answer aside, and the agent
  isn't shown them as a change. Any kind of space counts, such as a tab or a no-break space, and so does
  a line break at either end. Any other edit is a change, even of case or of a line break within the text.
- What spaces did under an earlier release stands. An answer that they set aside stays so, and an adult
  who had finished with only a space for an answer stays finished, unless their part is reopened.
- Only that adult goes back to "Not finished", so housemates can tell whose entry was returned.
- A returned entry needs no answer once the agent stops asking for it. If she asks for fewer years, a
  returned explanation of the dropped months counts as removed. Removing an adult drops the notes that
  were waiting for them, even if she then adds them again.
- A reply is refused once if its note, its entry or an earlier reply has changed since it was shown.
- The agent can change the household and the years while the application is with the household.
  Asking for more years reopens everyone's part. Removing an adult erases their draft. If she adds
  them again they're a newcomer, and she isn't shown what they submitted before.
- Any change to the property's text, and adding or removing an adult, reopens everyone's part too, as
  her dialogs say. Entries, notes and replies stay. Each remaining adult who had finished gets one mail,
  even if she asks for more years as well. Asking for fewer, or saving with no change, reopens nobody.
- "I've finished" is refused once if the property or the adults have changed since the screen showed
  them, even if they've been changed back, and the screen then shows what's there now. Neither the years
  nor a housemate's finishing or reopening causes that.
- An agent can't turn a household down. She can withdraw an application, which closes it with no verdict.
- Nobody takes over from an agent who leaves, since an admin who could hand an application on could use
  that to read it.
- While its agent is disabled or is no longer an agent, an application that isn't closed tells its
  adults that she isn't available and to contact the agency, on their list and on its screen. It promises
  no answer, and Submit is refused. They can still enter, finish and reopen, and if she's restored it
  carries on where it was. No mail is sent about this, and meanwhile nobody is mailed that they can submit.
- Applications are kept for good.
- An application shows each adult by the name that its agent typed. Only admins see all the accounts.
- People are mailed when it's their turn, and when an application is closed. Mail never has an entry
  or a note in it. A reminder also renews an invitation that hasn't been used, and ends the old link.
  But only an admin renews the invitation of an agent or an admin, under People. So their mail tells
  them to use the invitation that they have or ask an admin for another, and promises no second email.
- A mail that has had to wait is dropped if what it asks for is no longer needed, and is given up after
  three days of failing.
- In one round, an adult is mailed that everyone has finished at most three times, and then once an
  hour. A restart begins that count again.

Checking with landlords:
- Only a rented home has a landlord's email and the box "My agent may contact this landlord". Ticking
  needs the email or the contact line. Choosing another kind of home clears the email and the box.
- A rented home's contact line suggests a name and a phone, since an email that's typed there can't be
  asked. Any other home's suggests a name, and a phone or email.
- An adult is shown which rented homes lack permission, and may still finish. Homes that were saved
  before there was a box have none.
- While the application is submitted or returned, its agent can ask about a home that has permission and
  an email, three times for each home in a round. She can't if it's answered, or if the email is that of
  an adult who is on the application now. Only that exact address is refused, ignoring case, so
  bo+flat@example.com can be asked though Bo is bo@example.com.
- The landlord's mail names only the agent. If it's still waiting to go, it's held while she's
  unavailable, and dropped once its link has ended. If it has to be sent twice, the later link works.
- If the mail for a home's latest request is refused for good, or given up after three days of failing,
  the home is Not delivered. That lasts until she asks again, it's answered for, or it changes in a way
  that would set an answer aside, and it comes back if she removes her record. The request still counts,
  and nobody is mailed about it. A mail that's only delayed or held is Waiting, and one that's dropped
  because its link has ended is No answer. Mail that an earlier release gave up in its last 30 days is Not
  delivered too, unless the application is closed.
- A link ends 14 days after she asked, or once the home is answered for or asked about again, the
  application closes, its adult is removed, or its email joins the household, even if that's undone.
  It's suspended while she's unavailable, and its 14 days run on. Either way it looks like a made-up one.
- An answer is "Never my tenant", or else the months of moving in and out, whether rent was on time and
  whether he'd rent to them again. Its dates follow a home's rules, and its optional comment a note's.
  The agent is mailed that a landlord has answered, and not what he said.
- In the same stages she can record an answer "By phone" for any home that has permission. She can
  correct that, which dates it afresh, or remove it after confirming. She can't do either to a landlord's
  own answer, or to one that's set aside.
- A home whose record is removed backs no months, and shows what it did before, except that Waiting
  becomes No answer. She can ask or record again, and the requests that she has used stay used.
- Asking or recording is refused once if the home has changed since her screen showed it, even by a
  space. Removing is refused once if the record has.
- Each rented home shows No permission, Not asked, Waiting, Not delivered, No answer (its link ended
  unused), Confirmed, Differs or Denied. It's Confirmed if both dates are within one month of the adult's.
  "Still there" matches only a home with no month of moving out, and such a home matches nothing else.
- A home that changes while it's Waiting, so that its link ends, is Not asked.
- A required month is backed if a home and its own answer both cover it, even if that answer differs or
  was by phone.
- She may accept regardless. Her dialog counts the rented homes that aren't Confirmed, including those
  that have no permission or are outside the required months. It also counts the answers on her screen
  that are set aside, by phone or not, and those of them that were "Never my tenant". If there's such a
  denial, it never says "Every rented home is confirmed".
- Links and answers follow their home into later rounds, where its dates are compared afresh. A
  submission that removes the home, or changes its street, city, kind, contact line, email or permission
  by more than spaces, ends its link and sets its answer aside for good. She still sees that, with the
  home as it was last submitted before the change.
- Removing an adult hides their answers, including those set aside, even if they're added again.

Searching the agent's list:
- Besides what its row says, an application is found by a home that has every word in its street, city,
  contact line, landlord's email or adult's name. Words match in any order, as parts of words, and
  ignoring case and accents. They don't add up across two homes, or across a home and the row.
- In a home or its adult's name, a word also matches without the punctuation at its ends. A word of only
  digits and punctuation also matches by its digits, ignoring any spaces and punctuation between the
  digits of one field. Symbols such as + and < count as punctuation. A word with no letter or digit
  matches only as it's typed.
- Homes of any kind and dates are searched, with or without permission, and in closed applications too.
  Explanations, notes and landlords' comments aren't.
- Only the homes that she can read are searched: those in the latest submission, of adults who haven't
  been removed since. So a returned home is found by its old wording until the household submits again.
- A row that's found only by its homes lists them under the household, as "Ann: 1 Oak Lane". They're in
  the household's order, then latest move in first, then as entered. After three it says "and 2 more".
- The Status filter, sorting and pages work on what's found. The four counts at the top ignore the search.
- The homes are searched by the server. Until it answers, the list is dimmed and keeps the homes that
  were last found. If it can't be reached, the rows are still searched, and she's told that homes weren't.
