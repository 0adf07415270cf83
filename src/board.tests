import calls
import test_tabs { BrowserTab, css }
import server/scenarios { anonymous, day, kill, start, wait }
import ./main { play }
import ./scenes { Lead, Retiring, lead, listed, midway }
import ./teams

fn summary(shown: Board) -> List<Text> {
  shown.teams.map(team => match team.standing {
    :waiting => "{team.name} waits for {team.waiting_for.join(", ")}"
    :running(end) => "{team.name} until {time.date(end)}"
    :expired(end) => "{team.name} ended {time.date(end)}"
    :moved(_) => "{team.name} moved"
  })
}

test "each clock starts with the team's last replacement, and survives a restart" with scenarios {
  play(() => {
    mailer = midway().mailer
    kill()
    start([])
    expect summary(mailer.board()) == [
      "Billing until 2027-03-11",
      "Search until 2027-03-14",
      "Growth waits for Bounces",
      "Support moved",
    ]
    expect mailer.board().outlook is :no_date

    wait(day * 7)
    mailer.replace("Bounces")
    expect summary(mailer.board()) == [
      "Billing ended 2027-03-11",
      "Search until 2027-03-14",
      "Growth until 2027-03-22",
      "Support moved",
    ]
    expect mailer.board().outlook is :not_before(date) and "{time.date(date)}" == "2027-03-22"
    expect anonymous().send(Server.board.one(mailer.id)) fails e and e.kind is :signed_out
  })
}

test "withdrawing a replacement stops even a clock that ran out, and it restarts in full"
    with scenarios {
  play(() => {
    mailer = midway().mailer
    wait(day * 7)
    mailer.withdraw("Send")
    expect summary(mailer.board())[0] == "Billing waits for Send"
    mailer.replace("Send")
    expect summary(mailer.board())[0] == "Billing until 2027-03-22"
  })
}

test "holdups are ranked, and say which clocks each would start" with scenarios {
  play(() => {
    mailer = listed()
    mailer.register(lead("ann", "Billing"), ["Send", "Bounces"])
    mailer.register(lead("bo", "Search"), ["Bounces"])
    found = mailer.board().holdups
      .map(it => "{it.capability.details.name}: {it.holds.join(" ")} / {it.would_start.join(" ")}")
    expect found == ["Bounces: Billing Search / Search", "Send: Billing / "]
  })
}

// ## Through the page

test "the screen shows each deadline and each total" with scenarios, test_tabs {
  play(() => {
    scene = midway()
    tab = scene.mailer.open_as(scene.search)
    expect tab.texts(css("#clocks a")) == ["Billing", "Search", "Growth", "Support"]
    expect tab.texts(css("#clocks a + small"))
      == ["Send", "Send, Templates", "Send, Bounces", "Bounces"]
    expect tab.texts(css("#clocks .badge"))
      == ["6 days left", "9 days left", "No deadline", "Moved"]
    expect tab.texts(css(".deadline > :first-child"))
      == ["Mar 11, 2027", "Mar 14, 2027", "Waiting for Bounces", "Moved Mar 4, 2027"]
    expect tab.texts(css("#earliest dd")) == ["No date yet", "Mar 15, 2027 if all were ready today"]
    expect tab.texts(css("#held dd")) == ["1", "1 replacement needed"]
    expect tab.texts(css("#progress dd")) == ["1 of 4", "2 on notice, 0 past it"]
  })
}

test "an open screen follows the clock, and other people's changes" with scenarios, test_tabs {
  play(() => {
    scene = midway()
    wait(day * 6 - 1m)
    tab = scene.mailer.open_as(scene.search)
    expect tab.texts(css("#clocks .badge"))[0] == "1 day left"
    scene.mailer.replace("Bounces")
    wait(2m)
    expect tab.texts(css("#clocks .badge"))
      == ["Notice ended", "3 days left", "10 days left", "Moved"]
    expect tab.texts(css("#earliest dd")) == ["Mar 21, 2027", "In 10 days, or when all have moved"]
    expect tab.texts(css("#held dd")) == ["0", "0 replacements needed"]
    expect tab.texts(css("#progress dd")) == ["1 of 4", "2 on notice, 1 past it"]
  })
}

// Returns where each bar in a row begins and how long it is, in days of a 14-day scale.
fn bars(tab: BrowserTab, row: Int) -> List<Text> {
  selector = "#clocks tbody tr:nth-child({row}) rect"
  List.filled_by(tab.count(css(selector)), i => {
    bar = css("{selector}:nth-of-type({i + 1})")
    "{tab.attribute(bar, "class") else ""} {in_days(tab, bar, "x")}+{in_days(tab, bar, "width")}"
  })
}

fn in_days(tab: BrowserTab, target: Str, attribute: Str) -> Text {
  percent = (tab.attribute(target, attribute) else "").replace("%", "").to_float() else never
  (percent * 0.14).to_fixed(0)
}

test "the timeline draws each wait and each notice to scale" with scenarios, test_tabs {
  play(() => {
    scene = midway()
    tab = scene.mailer.open_as(scene.search)
    expect tab.is_visible("Mar 1, 2027 to Mar 15, 2027")
    expect in_days(tab, css("#clocks tbody tr:first-child .today"), "x1") == "4"
    expect bars(tab, 1) == ["bar running 0+10"]
    expect bars(tab, 2) == ["bar held 0+3", "bar running 3+10"]
    expect bars(tab, 3) == ["bar held 0+4", "bar owed 4+10"]
    expect bars(tab, 4) == ["bar done 0+3"]
  })
}

// The other scenes all promise ten days, so they wouldn't notice a figure that ignored the promise.
test "every figure counts the days that were promised" with scenarios, test_tabs {
  play(() => {
    (mailer, ann) = (listed(notice_days: 12), lead("ann", "Billing"))
    mailer.register(lead("cy", "Growth"), ["Bounces"])
    wait(day)
    mailer.replace("Send")
    wait(day)

    tab = mailer.open_as(ann)
    for target in ["Tick what we use", "Send"] { tab.click(target) }
    expect tab.has_text(css("dialog"), "You'll have 11 days left, until Mar 14, 2027")
    tab.click("Register")
    expect tab.texts(css(".my-clock h2")) == ["Billing: 11 days left"]
    expect tab.texts(css("#earliest dd")) == ["No date yet", "Mar 15, 2027 if all were ready today"]
    expect tab.is_visible("Mar 1, 2027 to Mar 15, 2027")
    expect bars(tab, 1) == ["bar running 1+12"]
    expect bars(tab, 2) == ["bar held 0+2", "bar owed 2+12"]

    owner = mailer.open_as(mailer.owner)
    owner.click("Record replacement for Bounces")
    expect owner.is_visible("This starts 12 days of notice for Growth, from now.")
    owner.visit("/")
    expect owner.is_visible("12 days of notice")
  })
}

test "the teams that a holdup holds aren't confused with those that it would start"
    with scenarios, test_tabs {
  play(() => {
    mailer = listed()
    mailer.register(lead("ann", "Billing"), ["Send", "Templates", "Bounces"])
    mailer.register(lead("bo", "Search"), ["Bounces"])
    tab = mailer.open_as(mailer.owner)
    expect tab.texts(css("#held dd")) == ["2", "3 replacements needed"]
    expect tab.texts(css("#holdups small")) == [
      "Holds 2 clocks, and is the last one missing for 1.",
      "Waiting only for this: Search",
      "Waiting for others too: Billing",
      "Holds 1 clock, and is the last one missing for 0.",
      "Waiting for others too: Billing",
      "Holds 1 clock, and is the last one missing for 0.",
      "Waiting for others too: Billing",
    ]
    tab.click("Record replacement for Bounces")
    expect tab.is_visible("This starts 10 days of notice for Search, from now.")
    tab.click("Cancel")
    tab.click("Record replacement for Send")
    expect tab.is_visible("This won't start any team's clock yet.")
  })
}

// ## Holdups with many teams

fn team_name(number: Int) -> Text { "Team {number.zero_pad(2)}" }

// Every team ticks Bounces. `needs_send` says of each whether it ticks Send too.
fn crowded(needs_send: [Bool]) -> Retiring {
  (mailer, ann) = (listed(), lead("ann", "Billing").client)
  for number, is_needed in needs_send {
    team = Lead { client: copy ann, team_id: ann.send(Server.teams.create(team_name(number))) }
    mailer.register(team, ["Bounces", "Send"][..1 + Int(is_needed)])
  }

  mailer
}

// Returns the number of each team that's named there, as often as it's named.
fn teams_named(tab: BrowserTab, selector: Str) -> List<Int> {
  tab.texts(css(selector))
    .join(" ")
    .split_text("Team ")
    .list()[1..]
    .map(rest => rest[..2].to_int() else never)
}

test "a holdup of forty teams gives its counts and five names, until the rest are asked for"
    with scenarios, test_tabs {
  set_time_limit(2m)
  play(() => {
    mailer = crowded(List.filled_by(40, number => number < 10))
    (tab, bounces) = (mailer.open_as(mailer.owner), "#holdups li:first-child")
    expect teams_named(tab, bounces).size == 5
    expect tab.texts(css("#holdups .counts")) == [
      "Holds 40 clocks, and is the last one missing for 30.",
      "Holds 10 clocks, and is the last one missing for 0.",
    ]

    tab.click(css("{bounces} button", text: "Show all 40"))
    expect teams_named(tab, "{bounces} .only") == List.filled_by(30, i => i + 10)
    expect teams_named(tab, bounces).size == 40
    tab.click("Show fewer")
    expect teams_named(tab, bounces).size == 5
  })
}

type Crowd = List<Bool> where 1 <= it.size <= 9

test "on any screen, a holdup names up to five teams, and each of them once when asked" (
  crowd: Crowd,
) with scenarios, test_tabs {
  set_time_limit(2m)
  play(() => {
    // The first needs only Bounces, which is therefore the first holdup.
    needs_send = [false] + crowd
    (mailer, everyone) = (crowded(needs_send), List.filled_by(needs_send.size, i => i))
    tab = mailer.open_as(mailer.owner)
    for (address, list) in [("/services/{mailer.id}", "#holdups"), ("/", "#owed")] {
      tab.visit(address)
      bounces = "{list} li:first-child"
      expect teams_named(tab, bounces).size == min(5, everyone.size)
      if everyone.size > 5 {
        tab.click(css("{bounces} button", text: "Show all {everyone.size}"))
      }

      expect teams_named(tab, bounces).sorted() == everyone
    }
  })
}
