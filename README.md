# Fair Notice

Fair Notice is a web app for retiring a company's internal services without stranding the teams that use them. Every team is promised the same number of days to move, and its days begin only when there's a replacement for everything that it uses.

The team that owns an old service lists what it does, and records each replacement as it becomes ready. Other teams tick what they use, and later say that they've moved. Everyone can see each team's deadline, what's still missing and how soon the service can go. The app mails teams their deadlines and reminds them, and it refuses a shutdown while any team is still owed time. It only records the shutdown, and doesn't switch anything off itself.

## Try it
Run this in the project's folder. It needs no settings, saves its data in data/, and prints each mail instead of sending it.

    stet run --watch

When it says to, open http://127.0.0.1:8081. In this example you play both the team that retires a service and a team that uses it.

1. Press "Create an account". Enter ann@example.com as the email, Ann as the name and a-password as the password, and press "Join". The terminal prints the mail "Your code to join". Enter its code, and press "Join" again.
2. Open "Teams" and press "Start a team". Name it Platform, and press "Start team". Start a second team named Billing in the same way.
3. Open "Overview" and press "Retire a service". Name it Mailer, give it 10 days of notice, choose Platform under "Owned by", and press "Announce".
4. Type Send in the field at the foot of the page, and press "Add capability". Add Bounces in the same way.
5. Beside "Does Billing use this?", press "Tick what we use". Tick Send and Bounces, and press "Register". The page says "Billing: no deadline", since neither has a replacement.
6. Press "Record replacement" beside Send. Enter Postbox, and press "Record as ready". Billing still has no deadline, because it needs Bounces too.
7. Record Catcher as the replacement for Bounces. The page now says "Billing: 10 days left" and gives the deadline, and the terminal prints the mail "Billing has 10 days to move off Mailer".

From here, Billing presses "We've moved" when it has, and Platform presses "Shut down" once the ten days are over. In real use each person has their own account, and asks to join their team on its page.

## The words that it uses
- A **capability** is one thing that a service does. A team **registers** by ticking the capabilities that it uses.
- A registered team is **remaining** until it says that it has moved.
- A remaining team is **waiting** while something that it ticked has no replacement. Its clock stands still, and it has no deadline. Otherwise its **deadline** is the promised days after the last of its replacements arrived.
- A **holdup** is a missing replacement that remaining teams are waiting for.
- The owner can also ask teams whether they use the service. An asked team is **silent** until it registers or says no, and its **answer date** is the promised days after it was asked.
- An asked team has a **hold**, which keeps the service from being shut down before that date. Saying no or moving lifts the hold. Registering doesn't, and the hold doesn't change the team's deadline.
- The **earliest shutdown** is when every remaining team's deadline and every hold have passed, and so have the promised days since the announcement. It has no date while any team is waiting.

NOTES.md has the rules in full.

## What's proved and what's tested
    stet prove          # proves the claims
    stet test --scripts # runs the tests, which need Node 22.15 or later, Python 3 and Chromium

The proofs are about what the server saves and replies. They take Stet's store, its sign-in and the server's clock on trust. In data that another build saved, the only check is that no row refers to one that's gone.

**It's proved that no request or job can break these rules,** including one that's added later. Each is also checked on every change (src/rules.stet and src/references.stet).
- No service is shut down before its earliest shutdown, and no shutdown is dated in the future. One that's recorded late isn't dated before a line of the history. Afterwards, nothing about the service changes.
- Notice is never shortened, and no announcement, replacement or question is backdated. A replacement with a different name counts from when it got that name.
- A question keeps its date, and a silent team's isn't removed before its answer date. A silent team is left with something to tick, and a team that has answered is never silent again.
- Nothing removes a registered team, its service or a capability that it ticked.
- Only the owning team changes a service or asks about it. Only a team's members change its ticks, its answers or who is in it, and nobody is put in a team that they didn't start or ask to join.
- Every change to a service adds a line to its history, unless it only edits the service's description or deletes the service. A save that changes nothing adds none. A line has its real author and time, and is never edited.
- The app's record of the date that it last told each team is never left out of date.

**These are proved of today's code** (src/promises.stet, and the claims beside each function).
- A service's screen is sent every registered and asked team, with the right deadline, answer date and answer, and the right holdups and earliest shutdown. The overview is sent every service, with the same earliest shutdown.
- A shutdown goes through only if its request names exactly the remaining teams and the silent ones.
- A save of a team's ticks sets those that its request names, and leaves the others alone.
- The code that updates the record of what a remaining or silent team was told starts a letter to each member. One is also started to each member of a remaining team when something that the team ticked is renamed or described anew, or its replacement gets a different name or link or is withdrawn.
- Given a team's dates, its next reminder is set for seven days or one day before one of them, and none that's ahead is passed over by a minute or more.
- A team's page tells an outsider nothing about who else has asked to join it.

**These are only tested.**
- Everything on the page is only tested, including the example above.
- So is that allowed requests go through and save what was asked for. src/model.tests plays generated actions on the server and on a plain model, and compares the two.
- So are the words of letters, refusals and the history, which names count as the same, and that names are unique.
- So is the rest of the mail: that a letter is queued and sent, that a reminder goes at its time, and what happens when the relay fails. The relay is simulated.
- So is that a visitor can read nothing, and that no other route gives away an email address or a request to join.
- So are screens that are out of date, people acting at once, lost replies, crashes and restarts.
- So is size. test/large_company.py runs the built server with 150 teams that tick 200 capabilities each, and asks 1,200 teams at once. slow/whole_company.sh runs it with more services.

## Limits
**It takes people's word**
- The app can't tell what a name or a link stands for. A different product under the same name restarts no clock, and nor does renaming a capability.
- Renaming a service keeps its notice and its answers, and mails nobody. Its old name can then be announced again, with less notice. So can a service that was deleted, which is allowed while no team is registered and no silent team has time left.
- Renaming a team changes how the record of a service that has been shut down reads.
- A capability that's listed late gives nobody time to tick it.
- The app takes the owner's word for when a service was switched off, within the rules. So it refuses a time that was too soon, or that's before the service's last change, even a harmless one.

**Mail**
- Only the teams that are asked or registered are mailed. The app can't tell who else uses a service.
- The owner can't tell that a letter was never sent. A team is marked as out of reach only if its members are all disabled, so an address that refuses mail, or that nobody reads, isn't noticed.
- Someone who joins a team isn't mailed its deadline until the team's next letter. Nor is someone who is enabled again sent the letters that they missed.
- Any account can mail any team, by announcing a service and asking that team about it.

**People**
- This is a tool for colleagues, and by default anyone who can reach it may join. Someone can take another team's name first, or imitate it, as in another alphabet.
- Changes to who is in a team leave no trace.
- Nobody can act for a team whose members are all disabled. Its notice and its time to answer still run out, but if it's waiting, the service can't be shut down until there's a replacement and its notice is over. A service that it owns can't be changed.
- A service lists up to 200 capabilities, and there's no other quota. One account can add teams, services and history until the server is slow or full, and no admin can remove them.

**Time**
- A wrong clock on the server does lasting harm, since what was dated or mailed by it isn't corrected afterwards.
- A shutdown's time that the clocks skip when they go forward is saved as an hour later. One that repeats when they go back is read as the first of the two.
- A replacement that an earlier build renamed keeps its date, and so may give its teams fewer days under the new name. The history shows such corrections, and an owner can restart the clocks by withdrawing the replacement and recording it again.

## Reading the code
AGENTS.md says where things are, and how to change them.

The page uses Stet's look, data table, dialogs, tabs, menus, icons and avatars, and MultiSelect for the teams to ask. It leaves out these:
- MultiSelect for a team's ticks, since it should see every capability and its replacement.
- Toasts, since each change shows where it was made.
- Tooltips and relative times, since exact dates are the point, and are written out.

The shutdown's time is typed in the browser's own date and time field. The timeline is drawn by hand, since there's no part for charts.

## Putting it online
Stet's pages are experimental.

Anyone who can reach the server can join, with a code that's mailed to them, and then see every service. Outside a private network, set `anyone_may_join` to false in share/joining.stet, and have staff invite people. Staff can also disable members. Admins give roles, and can demote or disable each other.

For a hosting service, run `stet release --verify --target x86_64-linux-gnu` and then `stet deploy docker`, which adds a Dockerfile and out/backup. Ship everything in out/, and give it these settings. `stet doc DEPLOY BACKUPS` has the rest. Once a team has been asked, a build from before there were questions won't start on the data. If you go back to any earlier build, letters that this one queued may wait until it returns, and until then that build may refuse changes that would mail the same people.
- HOST=0.0.0.0 serves other machines, and PORT is 8080 by default. HOSTS lists the names that people call it by, separated by commas, such as notes.example.com or a router's nas.lan or nas.fritz.box. The server refuses any other, apart from an address or a local name such as localhost.
- STET_BEHIND_PROXY=https says that a proxy in front of it handles TLS. With no proxy, as on a local network, set it to `none`. Passwords and cookies then travel unencrypted.
- DATA is the folder that it saves in, which has to be on a disk that lasts. After the first start, set DATA_THERE=1, so that it won't start empty if that disk is missing. Back it up with `out/backup --from FOLDER --to NEW_FOLDER`, and never with cp.
- ADMIN_EMAIL and ADMIN_PASSWORD add an admin. Use an address that's yours, since its mail can reset the password. If no admin can sign in, a new address adds another.
- SMTP is the mail relay's HOST:PORT, and SMTP_LOGIN is user:password@HOST if it needs a login. MAIL_FROM is the sender's address, and SITE_URL is where a mail's links lead.
