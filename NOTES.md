# Notes

## Open questions about the spec
There are none.

## Rules that must always hold
Who may see and do what:
- An **applicant** sees the applications that they're on, their own entries, and the agent's notes on
  those. Of a housemate they see the name and whether they've finished, and never what they entered.
- An **agent** opens applications, and sees only her own. She reads what was submitted, and never a
  draft, and accepts it or returns entries. She's never an adult on an application of her own.
- An **admin** is an agent who also manages accounts. That doesn't show them anyone's entries, though
  withdrawing an invitation is refused if that person is on an application.
- Anyone else can't tell that an application exists.

What happens to an application:
1. It can't be submitted while any required month is unexplained for any adult.
2. It can't be submitted until every adult has said that they've finished.
3. Overlapping homes never count a month twice.
4. Nobody but me changes my entries, and I can't while I've finished or the application is closed.
5. A submission is a copy of what each adult had entered, and is never changed. Corrections go in a
   new one.
6. Only its agent accepts an application or returns an entry, and only one that was submitted.
7. An application that's accepted or withdrawn stays as it is.
8. An application keeps its agent and the month in which it was opened, and always has an adult. Only
   its agent changes its terms or its adults, and no adult reopens a housemate's part.
9. Whoever has finished has no month unexplained and no returned entry unanswered.
10. An entry is returned only to the adult who submitted it, and its note stays as long as they do.
11. A reply is saved only as the answer to the note that its adult had read.
12. Nothing is submitted unless every adult has finished since the property or the adults last changed.
13. Nothing is submitted while its agent can't read it.

## Other rules that a user would notice
- Nobody signs up. An admin invites agents, and an adult is invited when an agent adds them.
- An application asks for 1 to 10 years, from 1 to 12 adults. An adult may enter up to 100 homes.
- Twelve months are required for each year, ending with the month (in UTC) in which the application
  was opened. They don't move on with the calendar, so waiting never opens a new gap.
- A home covers the month of moving in and the month of moving out. Neither may be in the future.
- A month is *unexplained* if it has no home or several, and the adult hasn't said why. So the month
  of a move is an overlap, and one press answers it: "That's the month I moved".
- An explanation is about certain months and certain homes. If a gap grows, or a different set of
  homes overlaps, the adult is asked about what it doesn't cover. One that's no longer needed isn't
  shown or submitted.
- A new or changed explanation, street, city, note or reply needs at least one letter or digit, of any
  script (Unicode's L or Nd, but not a Hangul filler). Otherwise it's refused at its field. Text that's
  already saved still opens and counts, and the rest of its entry can be changed without it.
- An explanation that's no longer needed comes back if a mistyped date is put right, until its adult
  finishes or explains something else. That erases it, so they're asked again if the gap returns. One
  that's still needed for any of its months is kept whole, and covers the rest again if they reopen.
- An adult who has finished can reopen their part until the household submits. Any adult may submit.
- Returning an entry reopens that adult's part. They can't finish until they've changed the entry,
  removed it or replied. The agent then sees every entry that changed, whether she returned it or not.
  All of a newcomer's entries are listed as added.
- Only that adult goes back to "Not finished", so housemates can tell whose entry was returned.
- A returned entry needs no answer once the agent stops asking for it. If she asks for fewer years, a
  returned explanation of the dropped months counts as removed. Removing an adult drops the notes that
  were waiting for them, even if she then adds them again.
- A reply is refused once if its note, its entry or an earlier reply has changed since it was shown.
- The agent can change the household and the years while the application is with the household.
  Asking for more years reopens everyone's part. Removing an adult erases their draft. If she adds
  them again they're a newcomer, and she isn't shown what they submitted before.
- Any change to the property's text, and adding or removing an adult, reopens everyone's part too, as
  her dialogs say. Entries, notes and replies stay. Each remaining adult who had finished gets one mail,
  even if she asks for more years as well. Asking for fewer, or saving with no change, reopens nobody.
- "I've finished" is refused once if the property or the adults have changed since the screen showed
  them, even if they've been changed back, and the screen then shows what's there now. Neither the years
  nor a housemate's finishing or reopening causes that.
- An agent can't turn a household down. She can withdraw an application, which closes it with no verdict.
- Nobody takes over from an agent who leaves, since an admin who could hand an application on could use
  that to read it.
- While its agent is disabled or is no longer an agent, an application that isn't closed tells its
  adults that she isn't available and to contact the agency, on their list and on its screen. It promises
  no answer, and Submit is refused. They can still enter, finish and reopen, and if she's restored it
  carries on where it was. No mail is sent about this, and meanwhile nobody is mailed that they can submit.
- Applications are kept for good.
- An application shows each adult by the name that its agent typed. Only admins see all the accounts.
- People are mailed when it's their turn, and when an application is closed. Mail never has an entry
  or a note in it. A reminder also renews an invitation that hasn't been used, and ends the old link.
  But only an admin renews the invitation of an agent or an admin, under People. So their mail tells
  them to use the invitation that they have or ask an admin for another, and promises no second email.
- A mail that has had to wait is dropped if what it asks for is no longer needed.
- In one round, an adult is mailed that everyone has finished at most three times, and then once an
  hour. A restart begins that count again.
