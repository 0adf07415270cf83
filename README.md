# Fair Notice

A tracker for retiring internal services, in which a team's notice begins only when there's a replacement for everything that it uses.

A service's owner lists its capabilities, and records each replacement as it becomes ready. Other teams tick what they use, and later say that they've moved. The owner can also ask teams whether they use it, and each then has the promised days to answer. Everyone sees who is silent, each team's deadline on a timeline, the earliest shutdown date, the missing replacements that are holding clocks still, and a history of who did what. Teams are mailed when their deadline changes, or something that they ticked does, and are reminded before their time runs out. The app records a shutdown, at the time that the owner says it happened, and doesn't switch anything off itself. NOTES.md has the rules and the open questions.

    stet run --watch    # serves it at http://127.0.0.1:8081, and prints the mail that it would send
    stet prove          # proves the rules
    stet test --scripts # runs the tests, which need Node 22.15 or later, Python 3 and Chromium

It needs no settings. Create an account with the code that's printed, start a team, and press "Retire a service".

## What's proved
The proofs are about what the server saves and replies. They don't cover the page, or show that an allowed request is accepted, or that any letter is sent. They take Stet's store, its sign-in and the server's clock on trust. In data that another build saved, the only check is that no row refers to one that's gone.

### What's saved
No request or job can break these, including one that's added later (src/rules.stet and src/references.stet). Each is also checked on every change.

**Shutting down**
- A shutdown's time is never in the future. If the owner gives an earlier time, it's never before a line that the history already had. The next three rules hold at the shutdown's time.
- The promised days have passed since the service was announced.
- Every registered team has said that it has moved, or has had the promised days with the replacement for each thing that it ticked.
- Every asked team has had the promised days since it was asked, unless its latest word is that it has moved or doesn't use the service.
- Once a shutdown is recorded, nothing about the service changes: its time, details, capabilities, registrations, questions or history.

**Notice**
- A service's notice is never shortened, and no announcement, replacement or question is backdated.
- A replacement that gets a different name counts from that moment. Which names count as the same is only tested.
- A question keeps its date, and goes only with its service. A team that has answered is never silent again, and an asked team that unregisters has said no.
- A silent team's question isn't removed before its answer date, even by deleting the service.
- No team is asked about a service that lists nothing, and the last capability isn't removed while a team is silent.
- Nothing can remove a registered team, its service or a capability that it ticked. Nor can a team be removed if it owns a service or has been asked about one.
- No capability is added to a service that has 200.
- A guide is only given an address that Stet accepts as a link. Showing that link is only tested, and so is showing an earlier build's other addresses as text.

These hold for one announcement. While no team is registered, and no silent team has time left, the owner can delete the service, with its questions and history, and announce it again with less notice.

**Who may do what**
- Only the owning team's members can change a service, its capabilities or their replacements, or ask teams about it. The owning team is never asked.
- Only a team's members can change its ticks, say that it has moved, or say no for it. The owner can still rename what it ticked, or the service itself.
- Only a team's members can change who is in it, and nobody can leave it without a member who can sign in. Staff can still disable them all.
- Nobody is put in a team unless they started it or asked to join, and a request works only once. Nobody can ask for someone else.

**The history**
- Each change to a service, a capability, a registration or a question adds a line, unless it only edits the service's own description, or deletes the service.
- A save that changes none of those adds no line, and the same ticks in another order aren't a change.
- A line is saved with its real author and time, is never edited, and goes only with its service. Its words are only tested. So are showing it, and giving each team its own line when several are asked at once.

### What the server replies
src/promises.stet spells out the first four, which are about a service's screen.
- Every registered team is listed once. One that hasn't moved has no deadline exactly when something that it ticked has no replacement. Otherwise its deadline is the promised days after the last of them arrived, and it has notice left until then.
- Every asked team is listed once, with when it was asked, its answer date and its answer.
- The earliest shutdown has no date while any team is waiting. Otherwise it's when the announcement, every remaining team and every asked team have had their days, as above, or "any time" once they all have.
- The holdups are exactly the missing replacements that remaining teams use. Each names just the teams that it holds, and those for which it's the last one missing.
- The overview lists every service once, with its own name and the same earliest shutdown. The rest of the overview is only tested.
- A shutdown goes through only if its request names exactly the registered teams that haven't moved, and exactly the silent ones.
- A shutdown gets a time in the minute that its request gives, or else the moment of recording. Once the service is clear to go, a time isn't refused as too early if nobody was owed notice then and the history has no later line. Showing that time is only tested, on the screens, in the letters and in the history.
- A save of a team's ticks sets each one that its request names, and leaves every other as it was. That the dialog names just those that the person changed is only tested.
- A team's page tells an outsider nothing about who else has asked to join it (src/privacy.stet). The other routes are only tested for that.

### Mail
The proofs show that a letter is started. That it's then queued and sent, and what it says, are only tested.
- The app saves the deadline that it last told each team, and no change can leave that out of date. Today's code for updating it starts a letter to each member.
- Each member of a remaining team also has a letter started when something that it ticked gets a new name or description, or its replacement gets a new name or link or is withdrawn. This is proved of today's code, and not of code that's added later.
- Given a team's dates, the time for its next reminder is seven days or one day before one of them, and is less than a minute after the first such time that's ahead. Finding those dates, and acting at that time, are only tested.

Which letters a silent team gets, and the answer date in them, are only tested.

## What's only tested
- Everything on the page, including signing in, the preview of a deadline, the order of each list, the teams that the shutdown dialog shows, and reading a time in the owner's zone.
- That allowed requests go through and save what was asked for. src/model.tests plays generated actions on the server and on a plain model, and compares the refusals, clocks, answers, holds and holdups, and how many lines of history and letters each step adds.
- The mail: who gets it, what it says, the reminders of a deadline, a question and a hold, letters that the relay delays or refuses, and that a newer letter keeps the news of the one it replaces. The relay is simulated.
- That a request to ask skips the teams that are registered.
- That the minute in which the last notice ran out is accepted as a shutdown's time.
- That a held team is given both of its dates, and what a refusal says.
- Which teams are marked as out of reach.
- That names are unique, and that a team doesn't register with its own service.
- That a visitor can read nothing, and that no route lets one user act for another. src/access.tests generates requests for every route.
- That no route tells an outsider who has asked to join a team, or someone's email address. Those tests compare outsiders' replies with the secret and without it. The tracker's other rows are meant for everyone who is signed in.
- That a start sets the hold reminders which an earlier build didn't.
- Screens that are out of date, people acting at once, lost replies, crashes and restarts.
- Size. test/large_company.py runs 4 services with 150 teams each through the built server. Then one account adds 3 more, in which 150 teams tick 200 capabilities each, someone else opens their screens, a team changes all of its ticks, and the owner edits what they all ticked. Last, an owner asks 1,200 teams at once, and deletes the service once they've answered. It can't wait for notice to run out, so its shutdowns are all refused. slow/whole_company.sh runs it with 20 and 12 services.

That only staff can set someone else's name isn't proved, but is checked on every change.

## Limits
- The app takes the owner's word for what a name or link stands for. A different product under the same name restarts no clock, and nor does renaming a capability.
- It also takes their word for when a service was switched off, within the rules. That time can't be before the service's last change, even a harmless one (NOTES.md). An hour that repeats when the clocks go back is read as the first of the two.
- This is a tool for colleagues, and by default anyone who can reach it may join.
- A service lists up to 200 capabilities, and there's no other quota. One account can add teams, services and history until the server is slow or full, and no admin can remove them.
- Someone can take another team's name first, or imitate it, as in another alphabet.
- Only the teams that are asked or registered are mailed. The app can't tell who else uses a service.
- Nobody can act for a team whose members are all disabled. Its notice and its time to answer still run out, but if it's waiting, it holds the shutdown until there's a replacement and its notice is over. A service that it owns can't be changed.
- Someone who is enabled again isn't sent the letters that they missed. They hear at the next change or reminder, if there is one.
- A replacement that an earlier build renamed keeps its date, and so may give its teams fewer days under the new name. The history shows such corrections, and an owner can restart the clocks by withdrawing the replacement and recording it again.
- A team is marked as out of reach only by its accounts. An address that refuses mail, or that nobody reads, isn't noticed.

## Reading the code
Start with share/notice.stet, which counts notice. In src/, rows.stet and state.stet have the data, rules.stet has the rules, promises.stet says what the screens have to be told, and access.stet says who may do what. Most other files there export what the screens in site/src/ call.

The page uses Stet's look, data table, dialogs, tabs, menus, icons and avatars, and MultiSelect for the teams to ask. It leaves out these:
- MultiSelect for a team's ticks, since it should see every capability and its replacement.
- Toasts, since each change shows where it was made.
- Tooltips and relative times, since exact dates are the point, and are written out.

The shutdown's time is typed in the browser's own date and time field. The timeline is drawn by hand, since there's no part for charts.

## Putting it online
Stet's pages are experimental.

Anyone who can reach the server can join, with a code that's mailed to them, and then see every service. Outside a private network, set `anyone_may_join` to false in share/joining.stet, and have staff invite people. Staff can also disable members. Admins give roles, and can demote or disable each other.

For a hosting service, run `stet release --verify --target x86_64-linux-gnu` and then `stet deploy docker`, which adds a Dockerfile and out/backup. Ship everything in out/, and give it these settings. `stet doc DEPLOY BACKUPS` has the rest. Once a team has been asked, a build from before there were questions won't start on the data. If you go back to any earlier build, letters that this one queued may wait until it returns, and until then that build may refuse changes that would mail the same people.
- HOST=0.0.0.0 serves other machines, and PORT is 8080 by default. HOSTS lists the names that people call it by, separated by commas, such as notes.example.com or a router's nas.lan or nas.fritz.box. The server refuses any other, apart from an address or a local name such as localhost.
- STET_BEHIND_PROXY=https says that a proxy in front of it handles TLS. With no proxy, as on a local network, set it to `none`. Passwords and cookies then travel unencrypted.
- DATA is the folder that it saves in, which has to be on a disk that lasts. After the first start, set DATA_THERE=1, so that it won't start empty if that disk is missing. Back it up with `out/backup --from FOLDER --to NEW_FOLDER`, and never with cp.
- ADMIN_EMAIL and ADMIN_PASSWORD add an admin. Use an address that's yours, since its mail can reset the password. If no admin can sign in, a new address adds another.
- SMTP is the mail relay's HOST:PORT, and SMTP_LOGIN is user:password@HOST if it needs a login. MAIL_FROM is the sender's address, and SITE_URL is where a mail's links lead.
