# Notes

README.md explains the words that are used here. No question about the spec is open.

## Rules that always hold
### Who may see and do what
- A visitor sees nothing. Anyone signed in sees every service, team, deadline, question, answer, guide and history, and may start a team or ask to join one.
- Only a team's members change the team or let someone into it. Only they see who has asked to join, with that person's email address.
- Nobody is put in a team that they didn't start or ask to join, and nobody can leave one unless someone who can sign in stays in it.
- Only the owning team's members change a service, list its capabilities, record replacements, ask teams about it, and shut it down.
- Only a team's own members say what it uses, that it has moved, or that it doesn't use a service. Staff and admins manage accounts, and speak for no team, even one whose members have all gone.
- Saving a team's ticks changes only those that the person changed in the dialog, whatever a teammate has saved meanwhile.

### Notice
- Every team that uses a service is promised the same number of days, and that number never goes down.
- A team has no deadline while any capability that it uses lacks a replacement. Otherwise its deadline is the promised days after the last of them arrived, whenever it registered.
- A replacement arrives when it's recorded, and again when it gets a different name. Nothing is backdated. Case, spacing and invisible characters don't make its name different, so "Post box" is still "Postbox".
- A registration is never lost to the owner. A capability can't be removed while any team has it ticked, nor a service deleted while any team is registered, even one that has moved.

### Questions
- A team's answer date is the promised days after it was asked. A question is never backdated, repeated or withdrawn, and goes only with its service.
- A service can't be deleted before a silent team's answer date.
- A team that has answered is never silent again. It may still register after saying no, and if it unregisters it has said no.
- A silent team has something to tick. So no team is asked before the service lists a capability, and the last one can't be removed while any team is silent, even past its answer date.

### Shutdown
- A shutdown's time is when the owner says that the service was switched off, or else when they record it. It's never in the future. The next three rules hold at that time, as well as when it's recorded.
- The promised days have passed since the announcement, even if no team has registered or all have moved.
- Every remaining team has had the promised days with each replacement that it needs, under the name that the replacement then has, however recently the team registered.
- Every asked team has reached its answer date, unless it stands as moved or as having said no.
- No remaining or silent team is cut off unless the shutdown named it as that.
- After a shutdown, nothing about the service changes. So the owner can't give a time before the last line of its history.

### History
- A service's history is never rewritten, and shows who really did each thing and when, including recording a shutdown.
- It has a line for each change to the service, its capabilities, its registrations or its questions and their answers, other than to the service's own description. A save that changes nothing adds no line, and the order of a team's ticks isn't a change.

## Other rules
### Teams and services
- A person may be in several teams, and any member may remove another. The last member can disband a team that owns no service, is registered with none and has been asked about none.
- No two teams share a name, nor two services, nor two capabilities of one service. Case, spacing between words and invisible characters are ignored.
- Notice is from 1 to 730 days. A day is 24 hours, and one that has begun counts as a day left. The page shows times in the reader's zone, and mail, refusals and a history line's words give them in UTC.
- Lengthening the notice moves every deadline, every answer date and the end of the announcement's notice, even one that has passed.
- Withdrawing a replacement takes away the deadline of each team that needs it, until another is recorded. The form warns that a new name for a replacement restarts the clocks, and the history gives both names.
- A guide's new address is refused, with the reason, unless the teams would get it as a link. So it can't have a user name, a backslash or an invalid host. One that an earlier build saved is shown as plain text, and a correction may leave it as it is.
- Removing a capability or deleting a service is refused if what would go has changed since the owner saw it, which includes who has been asked. If silent teams stop a deletion, the refusal names the one with the latest answer date, and gives that date.

### Ticks and answers
- A team ticks at least one capability, and doesn't register with its own service.
- The dialog of ticks shows a teammate's change once the page has heard of it, and previews the deadline that saving would bring. A box that's put back as it's saved isn't a change.
- Until the shutdown, a team may stop its clock by ticking a capability that has no replacement, say that it has moved while it's still waiting, take that back with no extra days, or answer after its answer date. Only a silent team can say no.
- When owners ask teams, one that's already asked or registered is skipped. A request that includes the owning team, or one that's gone, is refused whole.

### Screens
- A holdup says how many clocks it holds, and for how many it's the last one missing. It names at most five teams until the reader asks for the rest.
- The overview and the service's screen count the silent teams, and show a silent team's members the question, its date and both answers. A tab lists every asked team, with the silent ones first.
- While a team's hold outlasts its deadline, its letters, its clock and the preview of its ticks give both dates, and never say that the service could go at any time.
- Until the shutdown, a remaining or silent team whose members are all disabled is marked "Nobody in this team can be reached", on the service's screen and in the shutdown dialog.

### Shutting down
- When the announcement or a hold is what stops a shutdown, the dialog and the refusal say so, with the date and any team. A refusal gives three reasons at most, with the longest holds first.
- The owner types a shutdown's time to the minute, in their own zone. It stands for that whole minute, so a deadline's own minute is accepted, and the shutdown is then dated at the deadline. A time that's too early is refused with the last thing that was in the way, and when that was.
- The service's screen and the letters give the shutdown's time to the minute, as does the history's line if the owner typed it. The timeline ends there, and the overview shows its date and sorts by it.

### Mail
- Each member of a team is mailed in just these cases:
  - A remaining team gains, changes or loses its deadline, or a silent team is asked or its answer date moves. A silent team's letter names the service, its owner and the date.
  - It's seven days or one day before that date, or before the end of a hold that outlasts a remaining team's deadline.
  - A remaining team, even one that's waiting, ticked a capability whose name or description has changed, or whose replacement has a new link, has a different name or was withdrawn. The letter names the capability, by both names if it was renamed, and says what has become of a replacement that was renamed or withdrawn.
  - A shutdown is recorded, and the team is remaining or silent.
- A reminder whose time has already passed when it would be set is skipped. Two that are less than a minute apart fall together, as one letter that goes at the later time and has the deadline in its subject.
- A letter waits for as long as the mail relay is down or refuses it, up to two years, and says what's true when it's sent. A newer one to the same person about the same team and service takes its place, and carries the news of both. It leaves out a capability that the team has since unticked. It's dropped if its reader has since left the team or been disabled, or if the team has moved or said no.
