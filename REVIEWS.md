# Reviews

## 2027-01-08, of 65754e8
**No bug was found.**

Tried on the built server:
- 9,000 random steps over 60 applications and 521 submissions, four applications at a time. Gaps, overlaps, landlords' statuses, backed months, answers set aside and searches all agreed with a separate model. Simultaneous submissions and answers went through once, and everything read the same after `kill -9`.
- Reading and searching as a visitor, an applicant and another agent. Odd email addresses, and a property with line breaks.
- A relay that refuses some addresses, for good or for now. Other mail wasn't held up, and a deferred link came after a crash, and worked.

Tried on the page:
- Searching in several scripts, with accents, curly apostrophes, odd spaces and punctuation.
- Twelve adults with rows removed, odd years, one home edited from two places, a double click, Back with a dialog open, and two housemates in one browser.
- A landlord answering through a lost reply and a restart, and a link running out under an open screen. Long text on a phone and in print.

### For the owner to decide
Each of these was seen, and each follows NOTES.md or README.md. The worst comes first.
1. **An adult can vouch for herself.** Ann, who is ann@example.com, gives ann+x@example.com as her landlord, and answers the link. The home is Confirmed, with 24 of 24 months backed. You've settled this, but the warning is in README.md and not on the agent's screen.
2. **Accept can say that all is well after a denial.** Ann's landlord answers "Never my tenant", and Rita returns the home. Ann changes its kind to "With family or friends" and resubmits. If the other rented homes are Confirmed, the dialog says "Every rented home is confirmed." The denial shows only as "Set aside", under Ann's entries.
3. **A phone answer on the wrong home can't be taken back.** Rita records 2 Ash's answer on 1 Oak by mistake. 1 Oak then says Differs, backs two months, and can no longer be asked about by email. She can only replace it with other dates or "Never my tenant".
4. **Permission can't be withdrawn by oneself.** On a returned application, Ann unticks "My agent may contact this landlord" and saves. Rita can still ask, and the new link shows him Ann's name and address. That lasts until the whole household resubmits. While it's submitted, Ann can't untick it at all.
5. **A landlord who was never reached looks like one who hasn't answered.** The relay refuses his address with "550 no such user". The home says Waiting, one of its three requests is used, and Rita isn't told.
6. **An edit answers a note that's written after it.** Rita returns 1 Oak, and Ann also edits 2 Ash's city. Rita then returns 2 Ash with "The dates are wrong". Ann is shown that note as already "Changed", and resubmits with the same dates and no reply.
7. **A number finds a home only as it was typed.** "1,200" finds the property 1200 Elm, but "1,300" doesn't find the home 1300 Oak, though the ticket says that words match as they do today. Neither "555-0100" nor "5550100" finds "555 0100", which matters if Rita searches for a caller's number.
