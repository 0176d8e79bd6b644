# Reviews

## 2027-01-08, of 65754e8
**No bug was found.**

Tried on the built server:
- 9,000 random steps over 60 applications and 521 submissions, four applications at a time. Gaps, overlaps, landlords' statuses, backed months, answers set aside and searches all agreed with a separate model. Simultaneous submissions and answers went through once, and everything read the same after `kill -9`.
- Reading and searching as a visitor, an applicant and another agent. Odd email addresses, and a property with line breaks.
- A relay that refuses some addresses, for good or for now. Other mail wasn't held up, and a deferred link came after a crash, and worked.

Tried on the page:
- Searching in several scripts, with accents, curly apostrophes, odd spaces and punctuation.
- Twelve adults with rows removed, odd years, one home edited from two places, a double click, Back with a dialog open, and two housemates in one browser.
- A landlord answering through a lost reply and a restart, and a link running out under an open screen. Long text on a phone and in print.

### For the owner to decide
Each of these was seen, and each follows NOTES.md or README.md. The worst comes first.
1. **An adult can vouch for herself.** Ann, who is ann@example.com, gives ann+x@example.com as her landlord, and answers the link. The home is Confirmed, with 24 of 24 months backed. You've settled this, but the warning is in README.md and not on the agent's screen.
2. **Accept can say that all is well after a denial.** Ann's landlord answers "Never my tenant", and Rita returns the home. Ann changes its kind to "With family or friends" and resubmits. If the other rented homes are Confirmed, the dialog says "Every rented home is confirmed." The denial shows only as "Set aside", under Ann's entries.
3. **A phone answer on the wrong home can't be taken back.** Rita records 2 Ash's answer on 1 Oak by mistake. 1 Oak then says Differs, backs two months, and can no longer be asked about by email. She can only replace it with other dates or "Never my tenant".
4. **Permission can't be withdrawn by oneself.** On a returned application, Ann unticks "My agent may contact this landlord" and saves. Rita can still ask, and the new link shows him Ann's name and address. That lasts until the whole household resubmits. While it's submitted, Ann can't untick it at all.
5. **A landlord who was never reached looks like one who hasn't answered.** The relay refuses his address with "550 no such user". The home says Waiting, one of its three requests is used, and Rita isn't told.
6. **An edit answers a note that's written after it.** Rita returns 1 Oak, and Ann also edits 2 Ash's city. Rita then returns 2 Ash with "The dates are wrong". Ann is shown that note as already "Changed", and resubmits with the same dates and no reply.
7. **A number finds a home only as it was typed.** "1,200" finds the property 1200 Elm, but "1,300" doesn't find the home 1300 Oak, though the ticket says that words match as they do today. Neither "555-0100" nor "5550100" finds "555 0100", which matters if Rita searches for a caller's number.

## 2027-01-08, a second review, of 97c5e17
**No bug was found.** The code is the same as in the review above, so this looked where that didn't.

Tried on the built server:
- Upgrading from 08bd095, directly and by way of bd6fab4, with 41 applications and 2,000 random steps on each release. Everything read as before, apart from the added entries that 6cdbe3a now lists, and the work carried on.
- The largest household, with every text full of four-byte characters, through seven submissions and a `kill -9`. No call took over 0.3 s. With 5,000 applications and 5,000 accounts, the list and People opened and the list was searched in about a second or less.
- Two admins demoting each other at once, ADMIN_EMAIL set to a disabled or existing account, odd addresses for colleagues, and control characters through a relay.
- A data folder that's cut short, changed by a bit, empty, linked or already in use. Nothing was lost without a message.

Tried in Chromium, and in scenes:
- Four locales and time zones, markup in a street, double clicks on finishing, asking and accepting, Back after signing out, and jumping between two applications with a dialog open.
- A landlord answering while Rita records by phone, a resubmission under her Accept dialog, a session that ends under a half-typed home, an expired invitation, and a relay that's down for days.
- The largest household's review screen. It opens in 9 s, or in 57 s if all of its text is a rare Chinese character. Six adults with 15 homes each take 1 s.

**Not tried:** backups, `stet deploy docker` and the verifying in `stet release --verify`. They need Stet's extra tools, which weren't installed. The rest of the release passed.

### For the owner to decide
Each of these was seen, and none is ruled out by NOTES.md or README.md. The worst comes first.
1. **An agent who leaves takes her applications with her.** Rita accepts 4 Elm St, and is then disabled. Nobody at the agency can read it, not even an admin. Her 9 Dock Rd was submitted, so its adult can't reopen it, and nobody can close it. You've settled that nobody takes over, but this also loses the record of an accepted household.
2. **A mistyped name can only be fixed by erasing that adult's work.** Rita can't edit it. Ann changes hers under Account, and her landlord is still asked about the old one. Removing and adding her again erases her homes. It also hides her landlord's "Never my tenant", even from "Set aside", and the same home is then Not asked. The Remove dialog warns of the draft, and not of the answers.
3. **A space sets a landlord's answer aside.** 1 Oak is Denied, and Rita returns it. Ann changes "Salem" to "Salem " and resubmits. That answers the note, and the home goes from Denied to Not asked. Rita is shown "Space added", and the old answer as "Set aside". A phone's keyboard can add such a space by accident.
4. **Mail is given up after three days.** The relay is down for four days. A new adult's invitation and a landlord's link never come once it's back, though both are still needed. After two days both come. NOTES.md only says that mail is dropped once it's no longer needed.
5. **A late application leaves out the latest months.** One is opened in March and submitted in September. Ann's last home ended in March, and she's asked nothing about the six months since. Rita is shown "24 of 24 months at an address" and "Every required month is accounted for", with no warning that Ann has no current home.
