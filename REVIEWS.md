# Reviews

## 2027-01-08, at 80af836
One small bug. No way was found to lose data, act for another team, or shut a service down while it has a team that's owed notice.

**Tried**
- The built server with a real mail relay: strangers, visitors and admins on other teams' rows, 16 callers at once, odd Unicode in names and subjects, and a good letter behind 60 that the relay refuses.
- The built server in Chromium, on data that a scratch build had dated 100 days back: shutdown times in seven zones, both changes of the clocks, half-typed and impossible dates, a team that registers while the dialog is open, paging, a phone's width, and 120 teams that tick 200 capabilities each.
- Scenes: a lost reply and a restart during a shutdown, a reload with a time typed, a screen left open past a deadline, and the cases below.

### Bug
1. **Saving the same ticks counts as a change, and can block a shutdown's true time.**
   - Input: Mailer gives 10 days, and Send and Bounces are both replaced on March 1. Growth ticks Send and then Bounces. On March 14 at 09:00 it opens "Change what we use", unticks Send, ticks it again, and saves. On March 15 the owner records a shutdown at March 13, 22:00.
   - Right answer: the save does nothing, and the shutdown goes through. Growth's ticks are the same, and NOTES.md says "Saving a form unchanged does nothing."
   - What it did: the history gained "said that Growth now uses Bounces, Send" for good. The shutdown was refused: "That time is too early. Nothing changes after a shutdown, and on 2027-03-14 at 09:00 UTC cy said that Growth now uses Bounces, Send."

### For the owner to decide
Each of these was seen, and the rules allow it. The likeliest to hurt come first.
1. **A team that reacts to the outage stops the true time from being recorded.** Mailer goes off on Saturday. If a team says on Sunday that it has moved, Saturday is refused, and so it is if one registers. The letters then give a time after the failure, which is what the ticket set out to end. If the newcomer ticks something with no replacement, no shutdown can be recorded until that team moves or has had its full notice.
2. **Deleting a service ends its promise, and nobody is told.** Growth is asked about Mailer, and mailed that it has until March 21. On March 2 the owner deletes Mailer and announces it again with 1 day of notice, and on March 3 shuts it down. Growth gets no other letter, and the history has no trace of the first announcement.
3. **Renaming a service keeps its notice and its answers, and mails nobody.** Growth says no to Fax, and Search stays silent. After their time is up, the owner renames Fax to Mailer and shuts it down at once. Growth is shown as not using Mailer. The first letter to Search that names Mailer says that it never answered.
4. **A capability that's listed late gives nobody time to tick it.** On day 11 of 10 the owner lists Templates, with no replacement, and shuts down at once. Neither a registered team nor one that said no is mailed about Templates. A service that lists nothing can be shut down too, though no team could ever register.
5. **A team can be cut off with no warning by mail.** Billing's only member is disabled when its clock starts, and is enabled after the last reminder. She gets no letter before the shutdown, and by then the team isn't marked as out of reach. An address that the relay refuses isn't marked either.
6. **Someone who switched off too soon can't record it.** March 6 is refused, since Billing had until March 11. Only a false time is accepted.
7. **A time near a change of the clocks can be saved an hour off, with no warning and for good.** That's the night on which services go. In Berlin, 02:30 on 2026-10-25 is saved as the first of the two, and the second can't be typed. In Sydney, 02:30 on 2026-10-04 never happened, and is saved as 03:30.
8. **A new link, or a new name for a capability, restarts no clock.** After Billing's notice has ended, the owner points Postbox at another product, renames Send, and shuts down at once. Billing is mailed "That moves no deadline."
9. **Names can be imitated.** A stranger starts "Вilling", with a Cyrillic В. The owner asks it in place of Billing, it says no, and the shutdown goes through. Anyone can also join under a name that's in use, such as "Admin", and the history shows only names.
10. **A service is stuck once its owners are all disabled.** Not even an admin can let someone into their team, and its name can't be announced again.

## 2027-01-08, at 70adada
A second look, where the review above didn't go. It found two small bugs, both on the page. The code hasn't changed since that review, so its bug and its gaps still stand.

**Tried**
- The built server in Chromium: two teammates in one form, double clicks, Back with a dialog open, ten tabs, signing out in another tab, odd links, estimates and numbers of days, and the overview's search and filters on odd names.
- Size: asking 1,200 teams from the dialog, and deleting a service with every capability at its longest. With 1,200 teams that tick 200 capabilities each, the service's screen and its owner's overview take about four seconds.
- Saved data: upgrading from two earlier builds with letters waiting, and going back. Two servers on one folder, and each of the store's files cut short, damaged or removed. It either refused to start, or still had the latest changes.
- Calls: invitations that meet sign-ups, roles and disabled accounts, a request's key used again, and made-up cursors.
- Scenes: a wrong clock, a full disk over a reminder, a power cut, a session that ends in the shutdown dialog, a service deleted while a team ticks, and about 4,000 random steps by four people.

### Bugs
1. **When two teammates change their ticks at once, the dialog marks the wrong capability, and one's tick is lost.**
   - Input: Mailer lists Send, Bounces, Templates and Queue. Send and Templates have replacements, and Billing ticks Send. Ann opens "Change what we use" and ticks Templates. Bo, also of Billing, ticks Bounces and saves. Ann presses Save.
   - Right answer: Ann is shown that Bounces is what changed, or both ticks are kept. She can't choose without knowing, and that tick is all that keeps Billing's clock still.
   - What it did: it stopped her, and put "This changed while you were editing", "Keep mine" and "Use theirs" on the row for Queue, which neither had touched. Bounces stayed unticked, with no mark. "Keep mine" and Save then removed Bo's tick, and Billing was mailed that it has 10 days to move, though Bounces has no replacement. The message goes on the last row, and was also seen drawn over that row's name.
2. **Some links to a migration guide are saved, and never shown.**
   - Input: the owner changes Postbox's link from `https://wiki.example.com/postbox` to `https://acme@git.example.com/mail/postbox`. The same happens with `https://wiki.example.com/view?path=docs\postbox.md`, and with a slip such as `https://wiki,example.com/postbox`.
   - Right answer: the form refuses it and says why, or the teams can see it. The link is there to tell them how to move.
   - What it did: it saved with no warning, and mailed Billing that the link had changed. Billing's screen then said "Use Postbox", with no link and no address. The owner's form still shows the link as saved.

### For the owner to decide
Each of these was seen, and the rules allow it or README.md names it. The likeliest to hurt come first.
1. **A team that answers gets fewer reminders than one that stays silent.** Postbox arrives on March 1, and Billing and Growth are asked on March 12. Growth ticks Send, and is mailed once that Mailer stays until March 22. Its next letter says that Mailer has been shut down. Billing never answers, and is reminded seven days and one day before.
2. **The owner can't tell that a team was never mailed.** The relay is down from when Growth is asked until after its answer date. The shutdown dialog says only "Never answered", and the shutdown goes through. The one letter that Growth gets says that Mailer is gone, and that it never answered.
3. **A waiting team that has nobody left holds a service for good.** A stranger starts a team and ticks Bounces, or a real team's last member leaves the company. Disabling the account lifts nothing, and neither Bounces nor Mailer can be removed. The only way out is to record a replacement that nobody needs, and wait the full notice. README.md says that such a team's notice still runs out, but a waiting team's never starts.
4. **Anyone who joins can mail any team in the tracker's name, as often as they like.** A new account announced a service, asked Platform and deleted it, 100 times in six seconds. Platform's member got 100 letters headed "Platform has 10 days to say whether it uses your password? Check at evil.example/login", and the app shows no trace of them. A service that's left in place keeps its name after the account is disabled.
5. **A newcomer can take a team over unnoticed, and isn't told its deadline.** On Billing's last day Ann lets Bo in, and he removes her. Neither is mailed, and nothing in the app shows who did it. Bo is now all of Billing, and gets no letter about Mailer before the shutdown.
6. **Renaming a team changes a closed record.** Billing is cut off, and Growth had moved. Afterwards Billing becomes Payments, and Growth becomes Billing. Mailer's screen then says that Billing moved, while its history says that Growth did. No line explains it.
7. **A clock that's wrong for a few minutes does lasting harm.** With the server's clock 30 days slow, a replacement was dated before the announcement, and its team could be cut off as soon as the clock was put right. With it 20 days fast, Billing was mailed that it had no notice left, and then got no correction and neither reminder.
8. **Going back a release can block the owner's changes.** README.md says only that letters may wait. With letters about a withdrawal still queued, the build at 5ed66b2 answered 500 to recording a replacement for that capability. Returning to this build sent the letters.
