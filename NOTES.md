# Notes

## Open questions
- **How close do two reminders have to be to "fall together"?** Today less than a minute, since that's how exactly dates are given. So a team that's asked five minutes after its replacement arrives gets two letters five minutes apart, twice. A wider gap would hold the earlier reminder back by as much.
- **Should a correction be refused if it leaves an old address that isn't a link?** Today no, so that the address can't stop an owner from giving the replacement a new name. The teams see it as plain text.

## Rules that always hold
### Who may see and do what
- A visitor sees nothing until they sign in.
- Anyone signed in sees every service, team, deadline, question, answer and history, and may start a team or ask to join one.
- Only a team's members change the team or let someone into it. Only they see who has asked to join, with that person's email address.
- Nobody is put in a team that they didn't start or ask to join.
- Nobody can leave a team unless someone who can sign in stays in it.
- A service is owned by a team. Only its members change the service, list its capabilities, record replacements, ask teams whether they use it, and shut it down.
- Only a team's own members say what it uses, that it has moved, or that it doesn't use a service. Neither the service's owner nor an admin can.
- Saving a team's ticks changes only those that the person changed in the dialog, whatever a teammate has saved meanwhile.
- Staff and admins manage accounts, and have no other powers. None speaks for a team, even one whose members have all gone.

### Notice
- Every team that uses a service is promised the same number of days, and that number never goes down.
- A team has no deadline while any capability that it uses lacks a replacement.
- Otherwise its deadline is the promised number of days after the last of its replacements arrived, whenever it registered. So a late team may have little notice left, or none.
- A replacement arrives when it's recorded. Nothing is backdated.
- A replacement that gets a different name is a new one, and arrives at that moment. Case, spacing and invisible characters don't make its name different, so "Post box" is still "Postbox".
- A team's registration is never lost because the owner removed a capability or the service.
- Every guide that's saved can be read by the teams.

### Questions
- A team's answer date is the promised number of days after it was asked. A question is never backdated, repeated or withdrawn, and goes only with its service. Until then the team can't be disbanded.
- A silent team's question stands until its answer date, whatever the owner does. So its service can't be deleted before then.
- An asked team is silent until it registers or says no. It may still register after saying no, and if it unregisters it has said no.
- A silent team has something to tick. So no team is asked before the service lists a capability, and the last one can't be removed while any team is silent, even past its answer date.

### Shutdown
- A shutdown's time is when the owner says that the service was switched off, or else when they record it. It's never in the future, and is never edited. The rules below hold at that time, as well as when it's recorded.
- No service is shut down before the promised days have passed since its announcement, even if no team has registered or all have moved.
- A service isn't shut down while any team that hasn't moved is waiting for a replacement or has notice left, however recently that team registered.
- So no remaining team is cut off before it has had the promised days with each replacement that it needs, under the name that the replacement has at the shutdown.
- No asked team is cut off before its answer date, unless it stands as moved or as having said no. Registering doesn't lift that hold, and the hold doesn't change the team's deadline.
- No silent team is cut off unless the shutdown named it.
- After a shutdown, nothing about the service changes. So the owner can't give a time before the last line of its history, even a harmless one.
- An owner who switched a service off too soon can record only a time that these rules allow.
- The history shows who recorded a shutdown, and when they really did.
- A service's history is never rewritten, and has a line for each change to the service, its capabilities, its registrations or its questions and their answers, other than to the service's own description. A save that changes nothing adds no line, and the order of a team's ticks isn't a change.

## Other rules
- Notice is from 1 to 730 days. A day is 24 hours, so a deadline is an instant. The page shows it in the reader's time zone, and mail and refusals in UTC. A day that has begun counts as a day left.
- Lengthening the notice moves every team's deadline, every answer date and the end of the announcement's notice, even one that has passed.
- The earliest shutdown is the latest of that end, the remaining teams' deadlines and the asked teams' holds, and has no date while a team waits. When the announcement or a hold is what stops it, the dialog and the refusal say so, with the date and any team. A refusal gives three reasons at most, with the longest holds first.
- Withdrawing a replacement takes away the deadline of each team that needs it. Their notice starts again in full when another is recorded. Each remaining team that ticked the capability is mailed, even if it was already waiting. The letter names the capability, and says that its replacement was withdrawn, or gives the one that has been recorded since.
- Changing only a replacement's link, or a capability's name or description, moves no deadline. Each remaining team that ticked it is mailed, even if it's waiting. The letter names the capability, by both names if it was renamed, however slightly.
- An estimate, or a change to the case or spacing of a replacement's name, moves no deadline and sends no mail. Saving a form unchanged does nothing.
- The form warns that a new name for a replacement restarts the clocks, and the history gives both names. Each remaining team that ticked the capability is mailed, even if it's waiting. The letter names the capability and its new replacement, or says that this was withdrawn.
- A guide's address is refused, with the reason, unless the teams would get it as a link. So it can't have a user name, a backslash or an invalid host. One that an earlier build saved is shown as plain text.
- A service lists up to 200 capabilities.
- A holdup says how many clocks it holds, and for how many it's the last one missing. It names at most five teams until the reader asks for the rest, on the overview too.
- A team ticks at least one capability, and doesn't register with its own service.
- The dialog of ticks shows a teammate's change once the page has heard of it, and previews the deadline that saving would bring. A box that's put back as it's saved isn't a change. A save that would leave no tick is refused.
- A team may stop its own clock by ticking a capability that has no replacement, even after its notice has run out.
- A team may say that it has moved while it's still waiting. Until the shutdown it may take that back, which gives it no extra days.
- When owners ask teams, one that's already asked or registered is skipped. A request that includes the owning team, or one that's gone, is refused whole.
- Only a silent team can say no. It can answer after its answer date too, until the shutdown.
- The service's screen counts the silent teams, and a tab lists every asked team, with the silent ones first. The overview counts them for each service. Holdups and "Teams moved" count only registered teams.
- A silent team's members see the question, its date and both answers on their overview and on the service's screen.
- While a team's hold outlasts its deadline, its letters, its clock and the preview of its ticks give both dates, and never say that the service could go at any time.
- A shutdown first names the teams that it would cut off: those whose notice is over, and those that never answered. It's refused if either list has changed since, even if a team has only gone from one to the other.
- The owner types a shutdown's time to the minute, in their own time zone. It stands for that whole minute, so a deadline's own minute is accepted, and the shutdown is then dated at the deadline. A time that's too early is refused with the last thing that was in the way, and when that was.
- The service's screen gives the shutdown's time to the minute, its timeline ends there, and the overview shows its date and sorts by it. Each shutdown letter goes when it's recorded, and gives that time in UTC. So does the history's line, if the owner gave one.
- A remaining or silent team whose members are all disabled is marked "Nobody in this team can be reached", on the service's screen and in the shutdown dialog, until the shutdown. Anyone signed in sees the mark. It blocks nothing, and the team's clock runs on.
- A capability can be removed only while no team has it ticked, and a service deleted only while no team is registered, however new it is. Teams that have moved count. Either is refused if what would go has changed since the owner saw it, which includes who has been asked.
- When silent teams with time left stop a deletion, the refusal names the one with the latest answer date, and gives that date. A team that has said no, or whose date has passed, stops nothing.
- A person may be in several teams, and any member may remove another. The last member can disband a team that owns no service, is registered with none and has been asked about none.
- No two teams share a name, nor two services, nor two capabilities of one service. Case, spacing between words and invisible characters are ignored.
- A remaining team's members are mailed when it gains, changes or loses a deadline, seven days and one day before that, and at the shutdown.
- While a remaining team's hold outlasts its deadline, its members are also reminded seven days and one day before the hold ends. That letter gives both dates, and the days left of the hold. A waiting team gets none.
- A reminder whose time has already passed when it would be set is skipped. Two that are less than a minute apart are one letter, which goes at the later time and has the deadline in its subject.
- A silent team's members are mailed when it's asked, when its answer date moves, seven days and one day before that, and at the shutdown. Before the shutdown, each letter names the service, its owner and the date. A team that has answered is asked no more.
- A letter waits for as long as the mail relay is down or refuses it, up to two years, and says what's true when it's sent. A newer one to the same person about the same team and service takes its place, and carries the news of both. It leaves out a capability that the team has since unticked. It's dropped if its reader has since left the team or been disabled, or if the team has moved or said no.
