# Fair Notice

A tracker for retiring internal services, in which a team's notice begins only when there's a replacement for everything that it uses.

A service's owner lists its capabilities, and records each replacement as it becomes ready. Other teams tick what they use, and later say that they've moved. Everyone sees each team's deadline on a timeline, the earliest shutdown date, the missing replacements that are holding clocks still, and a history of who did what. Teams are mailed when their deadline changes. The app records a shutdown, and doesn't switch anything off itself. NOTES.md has the rules and the open questions.

    stet run --watch    # serves it at http://127.0.0.1:8081, and prints the mail that it would send
    stet prove          # proves the rules
    stet test --scripts # runs the tests, which need Node 22.15 or later, Python 3 and Chromium

It needs no settings. Create an account with the code that's printed, start a team, and press "Retire a service".

## What's proved
No mutation or job can break these, including one that's added later (src/rules.stet):
- A service is shut down only when every registered team has said that it has moved, or has had the promised days with each replacement that it needs.
- Only a team's members can change what it uses, or say that it has moved. Only they can change who is in it.
- Only the owning team's members can change a service, its capabilities or their replacements.
- Notice is never shortened, and a replacement is never backdated.
- After a shutdown, the service, its capabilities and its registrations never change.
- A line of history has its real author and time, is never edited, and goes only if its service is deleted. That each action adds a line is only tested, for the main ones.

These are proved of the functions that read clocks from the saved rows (src/clocks.stet). That the screens and the mail show their answers, and that an allowed shutdown goes through, is only tested.
- A team has no deadline exactly when something that it uses has no replacement. Otherwise its deadline is the promised days after the last of them arrived.
- A service is clear to shut down as soon as no remaining team is owed notice.

The proofs take Stet's store and the server's clock on trust.

## What's only tested
- Everything on the page, all the mail, and signing in.
- That a registration's team, service and ticked capabilities can't be removed. This is also checked on every change.
- That an owner can't cut off a team that they weren't shown, even if its notice has run out.
- That only a team sees who has asked to join it. Those rows are private, and a test compares outsiders' replies with a request and without one. The tracker's other rows are meant for everyone who is signed in.
- Screens that are out of date, people acting at once, lost replies, crashes and restarts.
- Size. test/large_company.py runs 20 services with 150 teams each through the built server.

## Reading the code
Start with share/notice.stet, which counts notice. In src/, rows.stet and state.stet have the data, rules.stet has the rules, and access.stet says who may do what. Most other files there export what the screens in site/src/ call.

The page uses Stet's look, data table, dialogs, tabs, menus, icons and avatars. It leaves out these:
- MultiSelect, since a team should see every capability and its replacement as it ticks.
- Toasts, since each change shows where it was made.
- Tooltips and relative times, since exact dates are the point, and are written out.

The timeline is drawn by hand, since there's no part for charts.

## Putting it online
Stet's pages are experimental.

Anyone who can reach the server can join, with a code that's mailed to them, and then see every service. Outside a private network, set `anyone_may_join` to false in share/joining.stet, and have staff invite people. Staff can also disable members. Admins give roles, and can demote or disable each other.

For a hosting service, run `stet release --verify --target x86_64-linux-gnu` and then `stet deploy docker`, which adds a Dockerfile and out/backup. Ship everything in out/, and give it these settings. `stet doc DEPLOY BACKUPS` has the rest.
- HOST=0.0.0.0 serves other machines, and PORT is 8080 by default. HOSTS lists the names that people call it by, separated by commas, such as notes.example.com or a router's nas.lan or nas.fritz.box. The server refuses any other, apart from an address or a local name such as localhost.
- STET_BEHIND_PROXY=https says that a proxy in front of it handles TLS. With no proxy, as on a local network, set it to `none`. Passwords and cookies then travel unencrypted.
- DATA is the folder that it saves in, which has to be on a disk that lasts. After the first start, set DATA_THERE=1, so that it won't start empty if that disk is missing. Back it up with `out/backup --from FOLDER --to NEW_FOLDER`, and never with cp.
- ADMIN_EMAIL and ADMIN_PASSWORD add an admin. Use an address that's yours, since its mail can reset the password. If no admin can sign in, a new address adds another.
- SMTP is the mail relay's HOST:PORT, and SMTP_LOGIN is user:password@HOST if it needs a login. MAIL_FROM is the sender's address, and SITE_URL is where a mail's links lead.
