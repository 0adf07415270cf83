# Fair Notice

A tracker for retiring internal services, in which a team's notice begins only when there's a replacement for everything that it uses.

A service's owner lists its capabilities, and records each replacement as it becomes ready. Other teams tick what they use, and later say that they've moved. The owner can also ask teams whether they use it, and each then has the promised days to answer. Everyone sees who is silent, each team's deadline on a timeline, the earliest shutdown date, the missing replacements that are holding clocks still, and a history of who did what. Teams are mailed when their deadline changes, or something that they ticked does, and are reminded until they answer. The app records a shutdown, at the time that the owner says it happened, and doesn't switch anything off itself. NOTES.md has the rules and the open questions.

    stet run --watch    # serves it at http://127.0.0.1:8081, and prints the mail that it would send
    stet prove          # proves the rules
    stet test --scripts # runs the tests, which need Node 22.15 or later, Python 3 and Chromium

It needs no settings. Create an account with the code that's printed, start a team, and press "Retire a service".

## What's proved
No mutation or job can break these, including one that's added later (src/rules.stet and src/references.stet). Each is also checked on every change.
- A shutdown's time is never in the future. If it's earlier than the moment of recording, it's no earlier than any line that the history already had. The next three rules are judged at that time.
- No service is shut down before the promised days have passed since its announcement.
- A service is shut down only when every registered team has said that it has moved, or has had the promised days with each replacement that it needs, under the name that it has at the shutdown. Which names count as the same is only tested.
- No asked team is cut off before the promised days have passed since it was asked, unless it stands as moved or as having said no.
- Only the owning team's members can ask a team, and not their own. A question is never backdated or dated again, and goes only with its service. An asked team that unregisters has said no, and none that has answered is ever silent again.
- No team is asked about a service that lists nothing, and the last capability isn't removed while a team is silent.
- Only a team's members can change its ticks, say that it has moved or say no for it, though the owner can rename what it ticked. Only they can change who is in it, and nobody can leave it without a member who can sign in. Staff can still disable them all.
- Nobody is put in a team unless they started it or asked to join, and a request works only once. Nobody can ask for someone else.
- Only the owning team's members can change a service, its capabilities or their replacements.
- No capability is added to a service that has 200.
- Notice is never shortened, and neither an announcement nor a replacement is ever backdated.
- A registration's team, service and ticked capabilities can't be removed, and nor can a team that owns a service or has been asked about one.
- Once a shutdown is recorded, its time, the service, its capabilities, its registrations, its questions and its history never change.
- Each change to a service, a capability, a registration or a question adds a line to the history, unless it only edits the service's own description, or deletes the service. A line has its real author and time, is never edited, and goes only with its service. Its words are only tested, and so is that each team in one request gets its own line.
- Whenever a team's deadline changes, the new one is saved as what that team was told, and nothing else changes that. The same goes for a silent team's answer date. The functions that save those today are proved to write a letter to each member. Queueing and sending those is only tested.

These are proved of the server's replies, whatever rows are saved. src/promises.stet spells out the first four, which are about the query behind a service's screen.
- Every registered team is listed once. One that hasn't moved has no deadline exactly when something that it uses has no replacement. Otherwise its deadline is the promised days after the last of them arrived, and it has notice left until then.
- Every asked team is listed once, with when it was asked, its answer date and its answer.
- The earliest shutdown has no date while any team is waiting. Otherwise it's the latest of the remaining teams' deadlines, the answer dates of the asked teams that haven't moved or said no, and the promised days after the announcement, or any time once all have passed. The overview lists every service once, with its own name and that same date. The rest of the overview is only tested.
- The holdups are exactly the missing replacements that remaining teams use. Each names just the teams that it holds, and those for which it's the last one missing.
- A shutdown goes through only if its request names exactly the registered teams that haven't moved, and exactly the silent ones. That the page shows the owner those teams is only tested.
- A shutdown is saved with a time in the minute that its request gives, or else with the moment of recording. Once the service is clear to go, the check of that time accepts any that isn't in the future, if nobody was owed notice then and the history has no later line. Reading the time in the owner's zone, and showing it on the screens, in the letters and in the history's line, is only tested.
- A team's page gives an outsider the same reply or refusal whether or not someone else has asked to join that team (src/privacy.stet). The other routes are only tested for that.

The mutations that edit a capability, and correct or withdraw its replacement, are proved to write to each member of each remaining team that ticked it, when its name or description changes, or its replacement gets a new name or link or is withdrawn. What those letters name is only tested.

The proofs stop at the server's replies, and don't show that an allowed request is accepted. They take Stet's store, its sign-in and the server's clock on trust. The rules cover this build's changes, so of rows that another build saved, only the references are checked, when it starts.

## What's only tested
- Everything on the page, including the preview of a deadline and the order of each list, and signing in.
- That allowed requests go through and save what was asked for. src/model.tests plays generated actions on the server and on a plain model, and compares the refusals, clocks, answers, holds and holdups, and how many lines of history and letters each step adds.
- The mail: who gets it, what it says, the reminders, letters that the relay delays or refuses, and that a newer letter keeps the news of the one it replaces. The relay is simulated.
- That a request to ask skips the teams that are registered.
- That the minute in which the last notice ran out is accepted as a shutdown's time.
- That a held team is given both of its dates, and what a refusal says.
- Which teams are marked as out of reach.
- That names are unique, and that a team doesn't register with its own service.
- That a visitor can read nothing, and that no route lets one user act for another. src/access.tests generates requests for every route.
- That no route tells an outsider who has asked to join a team, or someone's email address. Those tests compare outsiders' replies with the secret and without it. The tracker's other rows are meant for everyone who is signed in.
- Screens that are out of date, people acting at once, lost replies, crashes and restarts.
- Size. test/large_company.py runs 20 services with 150 teams each through the built server. Then one account adds 12 more, in which 150 teams tick 200 capabilities each, someone else opens their screens, and the owner edits what they all ticked. Last, an owner asks 1,200 teams at once. It can't wait for notice to run out, so its shutdowns are all refused.

That only staff can set someone else's name isn't proved, but is checked on every change.

## Limits
- The app takes the owner's word for what a name or link stands for. A different product under the same name restarts no clock, and nor does renaming a capability.
- It also takes their word for when a service was switched off, within the rules. That time can't be before the service's last change, even a harmless one (NOTES.md). An hour that repeats when the clocks go back is read as the first of the two.
- This is a tool for colleagues, and by default anyone who can reach it may join.
- A service lists up to 200 capabilities, and there's no other quota. One account can add teams, services and history until the server is slow or full, and no admin can remove them.
- Someone can take another team's name first, or imitate it, as in another alphabet.
- Only the teams that are asked or registered are mailed. The app can't tell who else uses a service.
- Nobody can act for a team whose members are all disabled. Its notice and its time to answer still run out, and a service that it owns can't be changed.
- Someone who is enabled again isn't sent the letters that they missed. They hear at the next change or reminder, if there is one.
- A replacement that an earlier build renamed keeps its date, and so may give its teams fewer days under the new name. The history shows such corrections, and an owner can restart the clocks by withdrawing the replacement and recording it again.
- A team is marked as out of reach only by its accounts. An address that refuses mail, or that nobody reads, isn't noticed.

## Reading the code
Start with share/notice.stet, which counts notice. In src/, rows.stet and state.stet have the data, rules.stet has the rules, promises.stet says what the screens have to be told, and access.stet says who may do what. Most other files there export what the screens in site/src/ call.

The page uses Stet's look, data table, dialogs, tabs, menus, icons and avatars, and MultiSelect for the teams to ask. It leaves out these:
- MultiSelect for a team's ticks, since it should see every capability and its replacement.
- Toasts, since each change shows where it was made.
- Tooltips and relative times, since exact dates are the point, and are written out.

The shutdown's time is typed in the browser's own date and time field. The timeline is drawn by hand, since there's no part for charts.

## Putting it online
Stet's pages are experimental.

Anyone who can reach the server can join, with a code that's mailed to them, and then see every service. Outside a private network, set `anyone_may_join` to false in share/joining.stet, and have staff invite people. Staff can also disable members. Admins give roles, and can demote or disable each other.

For a hosting service, run `stet release --verify --target x86_64-linux-gnu` and then `stet deploy docker`, which adds a Dockerfile and out/backup. Ship everything in out/, and give it these settings. `stet doc DEPLOY BACKUPS` has the rest. Once a team has been asked, an earlier build won't start on the data. Before that you can go back to one, though letters that this one queued may wait until it returns.
- HOST=0.0.0.0 serves other machines, and PORT is 8080 by default. HOSTS lists the names that people call it by, separated by commas, such as notes.example.com or a router's nas.lan or nas.fritz.box. The server refuses any other, apart from an address or a local name such as localhost.
- STET_BEHIND_PROXY=https says that a proxy in front of it handles TLS. With no proxy, as on a local network, set it to `none`. Passwords and cookies then travel unencrypted.
- DATA is the folder that it saves in, which has to be on a disk that lasts. After the first start, set DATA_THERE=1, so that it won't start empty if that disk is missing. Back it up with `out/backup --from FOLDER --to NEW_FOLDER`, and never with cp.
- ADMIN_EMAIL and ADMIN_PASSWORD add an admin. Use an address that's yours, since its mail can reset the password. If no admin can sign in, a new address adds another.
- SMTP is the mail relay's HOST:PORT, and SMTP_LOGIN is user:password@HOST if it needs a login. MAIL_FROM is the sender's address, and SITE_URL is where a mail's links lead.
