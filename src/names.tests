import calls { Edit }
import server/scenarios
import ./capabilities
import ./main { play }
import ./rows { Name }
import ./scenes { Lead, announced, lead, listed, refusal }
import ./services
import ./teams

test "nothing can be renamed to a name that's in use, though its own can change case"
    with scenarios {
  play(() => {
    (mailer, _) = (listed(), lead("ann", "Équipe"))
    (olga, team_id) = (copy mailer.owner.client, copy mailer.owner.team_id)
    _ = olga.send(Server.services.announce(team_id, services.Details { name: "Cache" }))
    (service, send) = (mailer.board().service.details, mailer.capability("Send"))
    for (team_name, service_name, capability_name, expected) in [
      ("équipe", "CACHE", "bounces ", "That name is already in use."),
      ("PLATFORM", "MAILER", "SEND", ""),
    ] {
      of_team: Edit<Name> = Edit.of("Platform", Text(team_name))
      of_service = Edit.of(service, services.Details { ..service, name: service_name })
      of_capability = Edit.of(send.details, capabilities.Details { name: capability_name })
      expect refusal(olga, Server.teams.rename(team_id, of_team)) == expected
      expect refusal(olga, Server.services.update(mailer.id, of_service)) == expected
      expect refusal(olga, Server.capabilities.update(mailer.id, send.id, of_capability))
        == expected
    }
  })
}

test "a name is in use if it only differs by a second space" with scenarios {
  play(() => {
    ann = lead("ann", "Big Data").client
    expect refusal(ann, Server.teams.create("Big  Data")) == "That name is already in use."
  })
}

// A page draws each of these as one space, and none of the marks at all.
const gaps: [Str] = [" ", "  ", "\u{a0}", "\u{2009}", "\u{202f}", " \u{200b} "]

const marks: [Str] = [
  "",
  "\u{ad}",
  "\u{200b}",
  "\u{200d}",
  "\u{200e}",
  "\u{2060}",
  "\u{fe0f}",
  "\u{feff}",
]

type Place = Int where 0 <= it <= 3

test "no team, service or capability gets a name that's drawn like another's" (
  gap: u8,
  mark: u8,
  at: Place,
) with scenarios {
  disguised: Text =
    "{"Old"[..at]}{marks[Int(mark) % marks.size]}{"Old"[at..]}{gaps[Int(gap) % gaps.size]}mail"
  play(() => {
    mailer = announced()
    Lead { client, team_id } = mailer.owner
    for (name, expected) in [
      ("Old mail", ""),
      (disguised[..], "That name is already in use."),
      ("Oldmail", ""),
    ] {
      expect refusal(client, Server.teams.create(name)) == expected
      expect refusal(client, Server.services.announce(team_id, services.Details { name }))
        == expected
      expect refusal(client, Server.capabilities.add(mailer.id, capabilities.Details { name }))
        == expected
    }
  })
}

test "two names that are already alike can each be kept, but not taken by a third" {
  saved: List<(Text, Text)> = [("a", "Big Data"), ("b", "Big  Data"), ("c", "Search")]
  check_unused(each("a", "b"), "Big  Data", saved)
  expect check_unused(each("c", "new"), "Big  Data", saved) fails e and e.kind is :invalid
}

test "only case, spacing and invisible characters leave a replacement's name the same" {
  expect are_alike("Postbox", each("PostBox", " Post  box ", "Post\u{a0}box", "Post\u{200b}box"))
  expect not are_alike("Postbox", each("Courier", "Postbox 2", "Post-box", "Pöstbox", "Postbo"))
}
