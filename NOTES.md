# Notes

## Open questions
- **Should a team that registers late get a fresh notice period?** The spec counts notice from when a team's last needed replacement arrived, so today it doesn't: a team that registers long after that may have little notice left, or none. It's shown its deadline before it saves, and an owner can't shut down over it without having seen it. Counting from registration instead would let any team restart its own clock.
- **May a team stop its own clock?** Today it can, by ticking a capability that has no replacement, since the spec gives such a team no deadline. The history shows who did so.
- **May an owner backdate a replacement?** Today no. It arrives when it's recorded, since an earlier date would use up days that no team knew it had.
- **Who may create an account?** Today anyone who can reach the server and confirm an email address. Outside a private network, turn that off in share/joining.stet.

## Rules that always hold
### Who may see and do what
- A visitor sees nothing until they sign in.
- Anyone signed in sees every service, team, deadline and history, and may start a team or ask to join one.
- Only a team's members change the team or let someone into it. Only they see who has asked to join, with that person's email address.
- A service is owned by a team. Only its members change the service, list its capabilities, record replacements and shut it down.
- Only a team's own members say what it uses, or that it has moved. Neither the service's owner nor an admin can.
- Staff and admins manage accounts, and have no other powers.

### Notice
- Every team that uses a service is promised the same number of days, and that number never goes down.
- A team has no deadline while any capability that it uses lacks a replacement.
- Otherwise its deadline is the promised number of days after the last of its replacements arrived.
- A replacement is never backdated.
- A team's registration is never lost because the owner removed a capability or the service.

### Shutdown
- A service isn't shut down while any team that hasn't moved is waiting for a replacement or has notice left, however recently that team registered.
- After a shutdown, nothing about the service changes.
- A service's history is never rewritten.
