# Notes

## Rules that must always hold
Who may see what:
- An **applicant** sees the applications that they're on, their own entries, and the agent's notes on
  those. Of a housemate they see the name and whether they've finished, and never what they entered.
- An **agent** opens applications, and sees only her own. She reads what was submitted, and never a
  draft. Only she can learn what a landlord was asked, whether it was delivered, or what he has answered.
  She's never an adult on an application of her own.
- An **admin** is an agent who also sees and manages the accounts. That doesn't show them anyone's
  entries, though withdrawing an invitation is refused if that person is on an application.
- A **landlord** has no account. His link shows the agent's name, the adult's name, and one home's
  street and city, and nothing about dates, other homes, housemates or drafts.
- Anyone else can't tell that an application exists.

What happens to an application:
1. It keeps its agent and the month in which it was opened, and always has an adult. Only its agent
   changes its terms or its adults, and only while it's with the household.
2. Nobody but an adult changes their entries, and they can't while they've finished or it's closed. No
   adult reopens a housemate's part.
3. Whoever has finished has no month unexplained and no returned entry unanswered.
4. It can't be submitted while any required month is unexplained for any adult, or while its agent can't
   read it, or unless every adult has finished since the property or the adults last changed.
5. A submission is a copy of what each adult had entered, and is never changed. Corrections go in a
   new one.
6. Only its agent accepts it or returns an entry, and only once it has been submitted. One that's accepted
   or withdrawn stays as it is.
7. An entry is returned only to the adult who submitted it, and its note stays as long as they do. A reply
   is saved only as the answer to the note that they had read.
8. No month is counted twice by overlapping homes, or backed twice by landlords. Their answers never
   change what's accounted for.
9. No landlord is asked, and no answer is saved, without that adult's permission for that home in the
   latest submission.
10. A landlord's own answer is never changed or removed. An answer that has been set aside never counts
    again, and a link that has ended never opens again.
11. A search changes nothing, mails nobody, and lists no application twice.

## Other rules that a user would notice
Applications:
- Twelve months are required for each year, ending with the month (in UTC) in which the application
  was opened. They don't move on with the calendar, so waiting never opens a new gap.
- An application shows each adult by the name that its agent typed, and is kept for good.
- Removing an adult erases their draft, drops the notes that were waiting for them, and hides what they
  submitted and their landlords' answers, even those set aside. If they're added again they're a
  newcomer, and none of that comes back.
- An agent can't turn a household down. She can withdraw an application, which closes it with no verdict.
- While its agent is disabled or is no longer an agent, an application that isn't closed tells its adults
  that she isn't available and to contact the agency, on their list and on its screen. It promises no
  answer. They can still enter, finish and reopen, and if she's restored it carries on where it was.
  Nobody takes over from her, since an admin who could hand an application on could use that to read it.

Homes and explanations:
- A home covers the month of moving in and the month of moving out. Neither may be in the future.
- A month is *unexplained* if it has no home or several, and the adult hasn't said why. So the month
  of a move is an overlap, and one press answers it: "That's the month I moved".
- An explanation is about certain months and certain homes. If a gap grows, or a different set of
  homes overlaps, the adult is asked about what it doesn't cover.
- An explanation that's no longer needed isn't shown or submitted. It comes back if a mistyped date is put
  right, until its adult finishes or explains something else, which erases it. One that's still needed for
  any of its months is kept whole, and covers the rest again if they reopen.
- A new or changed explanation, street, city, note, reply or landlord's comment needs at least one letter
  or digit, of any script (Unicode's L or Nd, but not a Hangul filler). Otherwise it's refused at its field.
- Only a rented home has a landlord's email and the box "My agent may contact this landlord". Ticking
  needs the email or the contact line, and choosing another kind of home clears the email and the box. An
  adult is shown which rented homes lack permission, and may still finish.
- The contact line suggests a name, and a phone or email. A rented home's leaves out the email, since one
  that's typed there can't be asked.

Finishing and correcting:
- An adult's part is reopened if they choose to, before the household submits, or if the agent returns one
  of their entries, so housemates can tell whose it was. Everyone's is reopened if she asks for more years,
  changes the property's text at all, or adds or removes an adult, as her dialogs say. Nothing else reopens
  a part, and reopening erases nothing.
- A returned entry is answered by changing it, removing it or replying. Any change since the submission
  counts, even one from before the note. An explanation that's no longer needed counts as removed, as it
  does if the agent has dropped its months.
- After a resubmission the agent sees every entry that changed, whether she returned it or not. All of a
  newcomer's entries are listed as added.
- Spaces at either end of a street, city, contact line or explanation, or doubled within it, are saved as
  typed but are no change. So they don't answer a note or make a different home, and the agent isn't shown
  them as a change. Any kind of space counts, such as a tab or a no-break space, and so does a line break
  at either end. Any other edit is a change, even of case or of a line break within the text.
- A press is refused once if what it's about has changed since the screen showed it, and the screen then
  shows what's there now:
  - "I've finished" is about the property and the adults, even if they've been changed back. It isn't about
    the years, or which housemates have finished.
  - A reply is about its note, its entry and any earlier reply.
  - Asking a landlord or recording his answer is about the home, down to its spaces.
  - Removing a record is about the record.

Mail:
- People are mailed when it's their turn, and when an application is closed. The agent is mailed that a
  landlord has answered. Mail never has an entry, a note or an answer in it, and a landlord's names only
  the agent.
- When the property or the adults change, each remaining adult who had finished gets one mail, even if the
  agent asks for more years as well.
- In one round, an adult is mailed that everyone has finished at most three times, and then once an
  hour. A restart begins that count again.
- A reminder also renews an invitation that hasn't been used, and ends the old link. But only an admin
  renews the invitation of an agent or an admin, under People. So their mail tells them to use the
  invitation that they have or ask an admin for another, and promises no second email.
- Nobody is mailed that an agent is unavailable. Meanwhile nobody is mailed that they can submit, and a
  landlord's mail is held.
- A mail that has had to wait is dropped if what it asks for is no longer needed, as when a landlord's link
  has ended. If his has to be sent twice, the later link works.

Checking with landlords:
- While the application is submitted or returned, its agent can ask about a home that has permission and
  an email. She can't if it's answered for, or if the email is that of an adult who is on the application
  now, ignoring case. A request counts toward her limit whatever becomes of it.
- In the same stages she can record an answer "By phone" for any home that has permission, unless its
  landlord has answered. She can correct her record, which dates it afresh, or remove it after confirming,
  unless it's set aside.
- An answer is "Never my tenant", or else the months of moving in and out, whether rent was on time and
  whether he'd rent to them again. Its dates follow a home's rules, and its comment is optional.
- Links and answers follow their home into later rounds, where its dates are compared afresh. A submission
  that removes the home, or changes its street, city, kind, contact line, email or permission, makes it a
  *different home*, which starts afresh. That sets its answer aside, and the agent still sees it, with the
  home as it was last submitted before the change.
- A link ends 14 days after she asked, or once its home is answered for, is asked about again or becomes a
  different home. It also ends if the application closes, its adult is removed, or its email joins the
  household. It's suspended while she's unavailable, and its 14 days run on. Either way it looks like a
  made-up one.
- Each rented home shows the first of these that fits:
  - **No permission,** if its adult gave none.
  - **Denied, Confirmed or Differs,** if it has an answer. It's Denied by "Never my tenant", and Confirmed
    if both dates are within one month of the adult's. "Still there" matches only a home with no month of
    moving out, and such a home matches nothing else.
  - **Not asked,** if she has made no request.
  - **Not delivered,** if the mail for her latest request was refused for good or given up. So it comes
    back if she removes her record. Nobody is mailed about it.
  - **Waiting,** while its link hasn't ended, even if the mail is delayed or held.
  - **No answer,** once its link has ended, even by a record that she has since removed.
- A required month is backed if a home and its own answer both cover it, even if that answer differs or
  was by phone.
- Her Accept dialog counts the rented homes that aren't Confirmed, including those that have no permission
  or are outside the required months. It also counts the answers on her screen that are set aside, by phone
  or not, and those of them that were "Never my tenant". If there's such a denial, it never says "Every
  rented home is confirmed". She may accept whatever it says.

Searching the agent's list:
- An application is found by what its row says, or by a home that has every word in its street, city,
  contact line, landlord's email or adult's name. Words match in any order, as parts of words, and
  ignoring case and accents. They don't add up across two homes, or across a home and the row.
- In a home or its adult's name, a word also matches without the punctuation at its ends. A word of only
  digits and punctuation also matches by its digits, ignoring any spaces and punctuation between the
  digits of one field. Symbols such as + and < count as punctuation. A word with no letter or digit
  matches only as it's typed.
- The homes that are searched are those in the latest submission, of adults who haven't been removed since.
  So a returned home is found by its old wording until the household submits again. Their kind, dates and
  permission don't matter, and nor does the stage. Explanations, notes and landlords' comments aren't searched.
- A row that's found only by its homes lists them under the household, as "Ann: 1 Oak Lane". They're in
  the household's order, then latest move in first, then as entered. After three it says "and 2 more".
- The Status filter, sorting and pages work on what's found. The four counts at the top ignore the search.
- The homes are searched by the server. Until it answers, the list is dimmed and keeps the homes that
  were last found. If it can't be reached, the rows are still searched, and she's told that homes weren't.

Data from earlier releases:
- What spaces did then stands. An answer that they set aside stays so, and an adult who had finished with
  only a space for an answer stays finished and can submit, unless their part is reopened.
- Text that was saved with no letter or digit still opens and counts, and the rest of its entry can be
  changed without it.
- A home that was saved before there was a box for permission has none.
- A landlord's mail that an earlier release gave up in its last 30 days is Not delivered, unless the
  application is closed.
