# Reviews

## 2027-01-08, at 80af836
One small bug. No way was found to lose data, act for another team, or shut a service down while it has a team that's owed notice.

**Tried**
- The built server with a real mail relay: strangers, visitors and admins on other teams' rows, 16 callers at once, odd Unicode in names and subjects, and a good letter behind 60 that the relay refuses.
- The built server in Chromium, on data that a scratch build had dated 100 days back: shutdown times in seven zones, both changes of the clocks, half-typed and impossible dates, a team that registers while the dialog is open, paging, a phone's width, and 120 teams that tick 200 capabilities each.
- Scenes: a lost reply and a restart during a shutdown, a reload with a time typed, a screen left open past a deadline, and the cases below.

### Bug
1. **Saving the same ticks counts as a change, and can block a shutdown's true time.**
   - Input: Mailer gives 10 days, and Send and Bounces are both replaced on March 1. Growth ticks Send and then Bounces. On March 14 at 09:00 it opens "Change what we use", unticks Send, ticks it again, and saves. On March 15 the owner records a shutdown at March 13, 22:00.
   - Right answer: the save does nothing, and the shutdown goes through. Growth's ticks are the same, and NOTES.md says "Saving a form unchanged does nothing."
   - What it did: the history gained "said that Growth now uses Bounces, Send" for good. The shutdown was refused: "That time is too early. Nothing changes after a shutdown, and on 2027-03-14 at 09:00 UTC cy said that Growth now uses Bounces, Send."

### For the owner to decide
Each of these was seen, and the rules allow it. The likeliest to hurt come first.
1. **A team that reacts to the outage stops the true time from being recorded.** Mailer goes off on Saturday. If a team says on Sunday that it has moved, Saturday is refused, and so it is if one registers. The letters then give a time after the failure, which is what the ticket set out to end. If the newcomer ticks something with no replacement, no shutdown can be recorded until that team moves or has had its full notice.
2. **Deleting a service ends its promise, and nobody is told.** Growth is asked about Mailer, and mailed that it has until March 21. On March 2 the owner deletes Mailer and announces it again with 1 day of notice, and on March 3 shuts it down. Growth gets no other letter, and the history has no trace of the first announcement.
3. **Renaming a service keeps its notice and its answers, and mails nobody.** Growth says no to Fax, and Search stays silent. After their time is up, the owner renames Fax to Mailer and shuts it down at once. Growth is shown as not using Mailer. The first letter to Search that names Mailer says that it never answered.
4. **A capability that's listed late gives nobody time to tick it.** On day 11 of 10 the owner lists Templates, with no replacement, and shuts down at once. Neither a registered team nor one that said no is mailed about Templates. A service that lists nothing can be shut down too, though no team could ever register.
5. **A team can be cut off with no warning by mail.** Billing's only member is disabled when its clock starts, and is enabled after the last reminder. She gets no letter before the shutdown, and by then the team isn't marked as out of reach. An address that the relay refuses isn't marked either.
6. **Someone who switched off too soon can't record it.** March 6 is refused, since Billing had until March 11. Only a false time is accepted.
7. **A time near a change of the clocks can be saved an hour off, with no warning and for good.** That's the night on which services go. In Berlin, 02:30 on 2026-10-25 is saved as the first of the two, and the second can't be typed. In Sydney, 02:30 on 2026-10-04 never happened, and is saved as 03:30.
8. **A new link, or a new name for a capability, restarts no clock.** After Billing's notice has ended, the owner points Postbox at another product, renames Send, and shuts down at once. Billing is mailed "That moves no deadline."
9. **Names can be imitated.** A stranger starts "Вilling", with a Cyrillic В. The owner asks it in place of Billing, it says no, and the shutdown goes through. Anyone can also join under a name that's in use, such as "Admin", and the history shows only names.
10. **A service is stuck once its owners are all disabled.** Not even an admin can let someone into their team, and its name can't be announced again.
