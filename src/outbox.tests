// Letters that wait, since the mail relay is down, slow or refusing them.
import json
import server/scenarios { Checkpoint, PeerResponse, checkpoint, day, kill, set_peer, start, wait }
import ./account { signed_in }
import ./capabilities { Details, Directions }
import ./inbox { letters_to, subjects_to }
import ./main { play }
import ./membership
import ./people
import ./scenes { Lead, lead, listed, on_postbox, small_service, teammate, with_stencil }
import ./teams

test "one letter gives both a new deadline and a change that came before it" with scenarios {
  play(() => {
    scenes.FourTeams { mailer, billing, .. } = on_postbox()
    _ = teammate(billing, "ed")
    since = checkpoint()
    set_peer("smtp", :down)
    for page in 1..=3 {
      mailer.correct("Send", Directions { name: "Postbox", guide: "https://wiki.example/{page}" })
    }

    mailer.lengthen(15)
    wait(1h)
    set_peer("smtp", :ok)
    wait(15m)
    for name in ["ann", "ed"] {
      expect letters_to(name, since) is [letter]
        and letter.contains("2027-03-18")
        and letter.split_text("- Send\n").list().size == 2
    }
  })
}

test "one letter gives the replacements that changed, then the other changes, then the clock"
    with scenarios {
  play(() => {
    (mailer, growth) = (with_stencil(), lead("cy", "Growth"))
    mailer.register(growth, ["Send", "Templates", "Bounces"])
    wait(day)
    since = checkpoint()
    set_peer("smtp", :down)
    mailer.correct("Send", Directions { name: "Courier" })
    mailer.withdraw("Templates")
    mailer.update("Bounces", Details { name: "Returns" })
    set_peer("smtp", :ok)
    wait(15m)
    expect letters_to("cy", since) == [
      """
        Something that Growth uses has changed in Mailer.

        The replacement has changed for:
        - Send, now replaced by Courier
        - Templates, whose replacement was withdrawn

        The name, the description or the replacement's link has changed for:
        - Bounces, now called Returns

        Something that you use has no replacement. You'll get your full notice once it has one.

        https://app.example/services/{mailer.id}

        """,
    ]
  })
}

test "a delayed letter doesn't go to someone who has since left or been disabled" with scenarios {
  play(() => {
    (mailer, ann) = (listed(), lead("ann", "Billing"))
    for name in ["bo", "cy"] { _ = teammate(ann, name) }
    members = ann.client.send(Server.membership.roster(ann.team_id)).members
    since = checkpoint()
    set_peer("smtp", :down)
    mailer.register(ann, ["Send"])
    mailer.replace("Send")
    expect subjects_to("ann", since).is_empty()

    ann.client.send(Server.membership.remove(ann.team_id, members[1].id))
    signed_in("admin").send(Server.people.set_disabled(members[2].id, true))
    set_peer("smtp", :ok)
    wait(15m)
    expect subjects_to("ann", since) == ["Billing has 10 days to move off Mailer."]
    expect since.outgoing_calls("MAIL").size == 1
  })
}

test "a delayed letter leaves out a capability that the team has since unticked" with scenarios {
  play(() => {
    (mailer, ann, bo) = (listed(), lead("ann", "Billing"), lead("bo", "Search"))
    mailer.register(ann, ["Send", "Bounces"])
    mailer.register(bo, ["Templates", "Bounces"])
    since = checkpoint()
    set_peer("smtp", :down)
    for name in ["Send", "Bounces"] { mailer.update(name, Details { name, description: "New" }) }
    mailer.change_uses(ann, ["Send"])
    mailer.change_uses(bo, ["Templates"])
    mailer.remove("Bounces")
    set_peer("smtp", :ok)
    wait(15m)
    expect letters_to("ann", since) is [letter] and letter.contains("for:\n- Send\n\n")
    expect letters_to("bo", since).is_empty()
  })
}

test "a delayed letter outlasts a restart, and says what's true when it's sent" with scenarios {
  play(() => {
    (mailer, ann, bo) = (listed(), lead("ann", "Billing"), lead("bo", "Search"))
    since = checkpoint()
    set_peer("smtp", :down)
    mailer.replace("Send")
    mailer.register(ann, ["Send"])
    mailer.register(bo, ["Send"])
    mailer.declare_moved(bo)
    kill()
    start([])
    wait(day * 2)
    set_peer("smtp", :ok)
    wait(15m)
    expect subjects_to("ann", since) == ["Billing has 8 days to move off Mailer."]
    expect subjects_to("bo", since).is_empty()
  })
}

test "a letter outlasts an outage of the relay that goes on for days" with scenarios {
  play(() => {
    (mailer, ann, since) = (listed(notice_days: 90), lead("ann", "Billing"), checkpoint())
    set_peer("smtp", :down)
    mailer.register(ann, ["Send"])
    mailer.replace("Send")
    wait(day * 5)
    set_peer("smtp", :ok)
    wait(15m)
    expect subjects_to("ann", since) == ["Billing has 85 days to move off Mailer."]
  })
}

test "a letter that the relay refuses is sent once the relay takes it" with scenarios {
  play(() => {
    (mailer, ann, since) = (listed(), lead("ann", "Billing"), checkpoint())
    set_peer("smtp", :status(550))
    mailer.register(ann, ["Send"])
    mailer.replace("Send")
    expect subjects_to("ann", since).is_empty()
    set_peer("smtp", :ok)
    wait(15m)
    expect subjects_to("ann", since) == ["Billing has 10 days to move off Mailer."]
  })
}

const error_codes: [Int] = [
  421, 450, 451, 452, 500, 501, 503, 530, 535, 550, 551, 552, 553, 554, 556,
]

test "whatever goes wrong with the relay, the letter is sent once that's over" with scenarios {
  var troubles: List<PeerResponse> = [:down, :drop, :stall]
  for code in error_codes { troubles.push(:status(code)) }
  trouble = troubles[each(0..troubles.size)]
  play(() => {
    (mailer, ann) = (listed(), lead("ann", "Billing"))
    set_peer("smtp", trouble)
    mailer.register(ann, ["Send"])
    mailer.replace("Send")
    wait(1h)
    since = checkpoint()
    set_peer("smtp", :ok)
    wait(30m)
    expect subjects_to("ann", since) == ["Billing has 10 days to move off Mailer."]
  })
}

test "a letter is given up after two years, and no sooner" with scenarios {
  (days, letter_count) = each((729, 1), (731, 0))
  play(() => {
    (mailer, ann, since) = (listed(notice_days: 1), lead("ann", "Billing"), checkpoint())
    set_peer("smtp", :status(550))
    mailer.register(ann, ["Send"])
    mailer.replace("Send")
    wait(1m)
    kill()
    wait(day * days)
    set_peer("smtp", :ok)
    start([])
    expect subjects_to("ann", since).size == letter_count
    expect since.was_logged("gave up") == (letter_count == 0)
  })
}

type ClockEvent = lengthened | replaced_again | moved_and_back | next_day | restarted
type Outage = List<ClockEvent> where 1 <= it.size <= 6

test "whatever happens in an outage, each member gets one letter about each clock" (outage: Outage)
    with scenarios {
  set_time_limit(2m)
  play(() => {
    (mailer, ann) = (listed(notice_days: 8), lead("ann", "Billing"))
    search = Lead { client: ann.client, team_id: ann.client.send(Server.teams.create("Search")) }
    cache = small_service(mailer.owner, "Cache")
    _ = teammate(ann, "bo")
    since = checkpoint()
    set_peer("smtp", :down)
    mailer.register(ann, ["Send"])
    mailer.register(search, ["Send"])
    cache.register(ann, ["Read"])
    mailer.replace("Send")
    cache.replace("Read")
    for news in outage {
      match news {
        :lengthened => mailer.lengthen(mailer.board().service.details.notice_days + 1)
        :replaced_again => {
          mailer.withdraw("Send")
          mailer.replace("Send")
        }
        :moved_and_back => {
          mailer.declare_moved(ann)
          mailer.take_back_move(ann)
        }
        :next_day => wait(day, jumps: 2)
        :restarted => {
          kill()
          start([])
        }
      }
    }

    set_peer("smtp", :ok)
    wait(30m)
    expect clocks_told_to("ann", since) == ["Billing Cache.", "Billing Mailer.", "Search Mailer."]
    expect clocks_told_to("bo", since) == ["Billing Cache.", "Billing Mailer."]
  })
}

type Happening = relinked | described | renamed | replaced_or_withdrawn | restarted
type Happenings = List<Happening> where 1 <= it.size <= 6

test "whatever happens in an outage, the one letter has all of the news and no other" (
  happenings: Happenings,
) with scenarios {
  set_time_limit(2m)
  play(() => {
    scenes.FourTeams { mailer, .. } = on_postbox()
    since = checkpoint()
    set_peer("smtp", :down)
    var bounces = Details { name: "Bounces" }
    for i, happening in happenings {
      name = copy bounces.name
      match happening {
        :relinked =>
          mailer.correct("Send", Directions { name: "Postbox", guide: "https://wiki.example/{i}" })
        :described => bounces.description = "Version {i}"
        :renamed => bounces.name = "Returns {i}"
        :replaced_or_withdrawn if mailer.capability(name).replacement is none =>
          mailer.replace(name)
        :replaced_or_withdrawn => mailer.withdraw(name)
        :restarted => {
          kill()
          start([])
        }
      }

      mailer.update(name, bounces)
    }

    set_peer("smtp", :ok)
    wait(30m)
    sent = letters_to("cy", since)
    expect sent.size == Int(happenings.any(it => it is not :restarted))

    letter = sent.join("")
    flips = happenings.count(it => it is :replaced_or_withdrawn)
    expect letter.contains("Please move by 2027-03-15") == (flips % 2 == 1)
    expect letter.contains("no longer has a deadline") == (flips > 0 and flips % 2 == 0)
    expect letter.contains("- Send\n") == happenings.has(:relinked)
    expect letter.contains("has changed for:\n- {bounces.name}, whose replacement was withdrawn\n")
      == (flips > 0 and flips % 2 == 0)
    expect letter.contains("- {bounces.name}, now replaced by") == (flips > 1 and flips % 2 == 1)
    expect (letter.contains("- Bounces\n") or letter.contains("- Bounces, now called"))
      == happenings.any(it => it is :described | :renamed)
    expect letter.contains("- Bounces, now called {bounces.name}\n") == happenings.has(:renamed)
  })
}

// Until a shutdown, a letter's first line begins with the team and ends with the service.
fn clocks_told_to(name: Str, since: Checkpoint) -> List<Text> {
  subjects_to(name, since)
    .map(line => Text("{line.cut(' ').0} {line.cut_last(' ').1 else ""}"))
    .sorted()
}

test "a change that's made as a letter is being sent gets a letter too" with scenarios {
  play(() => {
    (mailer, ann, since) = (listed(), lead("ann", "Billing"), checkpoint())
    set_peer("smtp", :slow(5s))
    mailer.register(ann, ["Send"])
    mailer.replace("Send")
    wait(2s)
    mailer.lengthen(15)
    wait(5m)
    expect subjects_to("ann", since)
      == ["Billing has 10 days to move off Mailer.", "Billing has 15 days to move off Mailer."]
  })
}

// ## Saved letters

test "a letter that was saved without its news is about the clock" {
  letter = json.decode<Letter>(`{"user_id": "ann", "service_id": "mailer", "team_id": "billing"}`)
  expect letter.news == News { is_of_clock: true, revisions: [] }
}

test "other news isn't about the clock once it has been saved" {
  news = each(
    News.of_question(),
    News.of_reminder(false, true),
    News.of_revision("send", "Send"),
    News.of_swap("send"),
  )
  expect not json.decode<News>(json.encode(news)).is_of_clock
}
