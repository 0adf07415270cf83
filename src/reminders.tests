// The reminders that come seven days and one day before a date.
import server/scenarios { checkpoint, kill, last_as_reply, set_peer, start, wait }
import ../share/notice { in_days }
import ./capabilities { Directions }
import ./inbox { letters_to, subjects, subjects_to }
import ./main { play }
import ./scenes { lead, listed, teammate, unasked, with_stencil }

// Lets a day pass for each of these dates in March. Returns, for each person, the date and the text
// of each letter that they got.
fn diaries(names: [Str], first_date: Int, last_date: Int) -> List<List<Text>> {
  wait(20s)
  var found = List.filled(names.size, List<Text>())
  for date in first_date..=last_date {
    since = checkpoint()
    wait(day, jumps: 2)
    for i, name in names {
      for letter in letters_to(name, since) { found[i].push("{date}: {letter}") }
    }
  }

  found
}

fn gives_dates(letter: Str, deadline: Int, hold: Int) -> Bool {
  [deadline, hold].all(date => letter.contains("2027-03-{date.zero_pad(2)} at 09:00 UTC"))
}

// ## Of a deadline

test "each member hears when the clock starts, is reminded twice, and hears of the shutdown"
    with scenarios {
  play(() => {
    (mailer, ann) = (listed(), lead("ann", "Billing"))
    _ = teammate(ann, "bo")
    since = checkpoint()
    mailer.register(ann, ["Send", "Bounces"])
    mailer.replace("Send")
    expect subjects_to("ann", since).is_empty()
    mailer.replace("Bounces")
    wait(1m)
    expect letters_to("ann", since) is [letter] and letter.contains("2027-03-11 at 09:00 UTC")
    kill()
    start([])
    wait(day * 10)
    mailer.owner.client.send(mailer.shutting_down([ann]))
    for name in ["ann", "bo"] {
      expect subjects_to(name, since) == [
        "Billing has 10 days to move off Mailer.",
        "Billing has 7 days to move off Mailer.",
        "Billing has 1 day to move off Mailer.",
        "Mailer has been shut down.",
      ]
    }
  })
}

test "a team that registers late gets only the reminders that are still ahead" with scenarios {
  (days_late, expected) = each(
    (5, "Billing has 5 days to move off Mailer. Billing has 1 day to move off Mailer."),
    (9, "Billing has 1 day to move off Mailer."),
    (10, "Billing has no notice left for Mailer."),
  )
  play(() => {
    (mailer, ann, since) = (listed(), lead("ann", "Billing"), checkpoint())
    wait(5h + 7m)
    mailer.replace("Send")
    wait(day * days_late)
    mailer.register(ann, ["Send"])
    wait(day * 6)
    expect subjects_to("ann", since).join(" ") == expected
    last = last_as_reply(since.outgoing_calls("MAIL"))
    expect last.contains("2027-03-11 at 14:07 UTC")
    expect last.contains("https://app.example/services/{mailer.id}")
  })
}

test "someone who joins a team first hears of its deadline at the next reminder" with scenarios {
  play(() => {
    (mailer, ann) = (with_stencil(), lead("ann", "Billing"))
    mailer.register(ann, ["Send"])
    wait(day * 4)
    since = checkpoint()
    _ = teammate(ann, "bo")
    expect subjects(diaries(["bo"], 6, 12)[0]) == ["10: Billing has 1 day to move off Mailer."]
    expect letters_to("bo", since).count(letter => letter.contains("Mailer")) == 1
  })
}

test "reminders that fall due in an outage don't arrive as copies of one letter" with scenarios {
  play(() => {
    (mailer, ann, since) = (listed(), lead("ann", "Billing"), checkpoint())
    set_peer("smtp", :down)
    mailer.register(ann, ["Send"])
    mailer.replace("Send")
    wait(day * 9 + 1h)
    set_peer("smtp", :ok)
    wait(15m)
    expect subjects_to("ann", since) == ["Billing has 1 day to move off Mailer."]
  })
}

// ## Of an answer date

test "a silent team is reminded twice, and hears of the shutdown" with scenarios {
  play(() => {
    scenes.FourTeams { mailer, growth, .. } = unasked()
    mailer.ask([growth])
    wait(1m)
    kill()
    start([])
    var reminded_on = List<Int>()
    for date in 6..=15 {
      since = checkpoint()
      wait(day, jumps: 2)
      for letter in letters_to("cy", since) {
        expect letter.contains("Platform is retiring Mailer") and letter.contains("by 2027-03-15")
        reminded_on.push(date)
      }
    }

    expect reminded_on == [8, 14]
    before_shutdown = checkpoint()
    mailer.owner.client.send(mailer.shutting_down(silent: [growth]))
    wait(day * 2)
    expect subjects_to("cy", before_shutdown) == ["Mailer has been shut down."]
  })
}

test "renaming a service mails nobody, and a silent team's reminders give the new name"
    with scenarios {
  play(() => {
    (mailer, growth) = (with_stencil(), lead("cy", "Growth"))
    mailer.ask([growth])
    wait(day)
    since = checkpoint()
    mailer.rename("Old Mailer")
    diary = diaries(["cy"], 3, 12)[0]
    expect subjects(diary) == [
      "4: Growth has 7 days to say whether it uses Old Mailer.",
      "10: Growth has 1 day to say whether it uses Old Mailer.",
    ]
    expect diary.all(letter => letter.contains("by 2027-03-11 at 09:00 UTC"))
    expect since.outgoing_calls("MAIL").size == 2
  })
}

// ## Of a hold

test "a team whose notice has run out is reminded twice of its hold, until it moves"
    with scenarios {
  play(() => {
    (mailer, growth, search) = (with_stencil(), lead("cy", "Growth"), lead("bo", "Search"))
    _ = teammate(growth, "di")
    wait(day * 11)
    mailer.ask([growth, search])
    wait(1h)
    for team in [growth, search] { mailer.register(team, ["Send"]) }
    names: [Str] = ["cy", "di", "bo"]
    expect diaries(names, 13, 14).all(diary => diary.is_empty())
    kill()
    start([])
    first = diaries(names, 15, 16)
    mailer.declare_moved(search)
    rest = diaries(names, 17, 23)
    for i in 0..2 {
      expect subjects(first[i] + rest[i]) == [
        "15: Growth has 7 days left of its hold on Mailer.",
        "21: Growth has 1 day left of its hold on Mailer.",
      ]
      expect (first[i] + rest[i]).all(letter => gives_dates(letter, 11, 22))
    }

    expect subjects(first[2] + rest[2]) == ["15: Search has 7 days left of its hold on Mailer."]
  })
}

test "a team is reminded of both its deadline and its hold, and a waiting team of neither"
    with scenarios {
  play(() => {
    (mailer, growth, search) = (with_stencil(), lead("cy", "Growth"), lead("bo", "Search"))
    wait(day * 4)
    mailer.ask([growth, search])
    wait(1h)
    mailer.register(growth, ["Send"])
    mailer.register(search, ["Bounces"])
    got = diaries(["cy", "bo"], 6, 16)
    expect subjects(got[0]) == [
      "8: Growth has 7 days left of its hold on Mailer.",
      "10: Growth has 1 day to move off Mailer.",
      "14: Growth has 1 day left of its hold on Mailer.",
    ]
    expect got[0].all(letter => gives_dates(letter, 11, 15)) and got[1].is_empty()
  })
}

type Notice = Int where 1 <= it <= 10
type Days = Int where 0 <= it <= 8

// The letter that's due on that date, if any. The dates are in March.
fn reminder_on(date: Int, deadline: Int, hold: Int) -> Text? {
  if deadline - date is 1 | 7 {
    "{date}: Growth has {in_days(deadline - date)} to move off Mailer."
  } else if hold >= deadline and hold - date is 1 | 7 {
    "{date}: Growth has {in_days(hold - date)} left of its hold on Mailer."
  } else {
    none
  }
}

// On one day, the replacement comes first and the answer last. So a hold that ends on the day of
// the deadline outlasts it, by less than a second.
fn check_reminders(notice_days: Notice, replaced_on: Int, asked_on: Int, registered_on: Int) {
  (mailer, growth) = (listed(notice_days: notice_days), lead("cy", "Growth"))
  settled_on = max(replaced_on, registered_on)
  for date in 1..=settled_on {
    if date > 1 { wait(day, jumps: 2) }
    if date == replaced_on { mailer.replace("Send") }
    if date == asked_on { mailer.ask([growth]) }
    if date == registered_on { mailer.register(growth, ["Send"]) }
  }

  (deadline, hold) = (replaced_on + notice_days, asked_on + notice_days)
  last_date = max(deadline, hold) + 1
  var expected = List<Text>()
  for date in settled_on + 1..=last_date {
    if reminder_on(date, deadline, hold) is some(subject) { expected.push(subject) }
  }

  diary = diaries(["cy"], settled_on + 1, last_date)[0]
  expect subjects(diary) == expected
  for letter in diary {
    days_of_hold = hold - (letter.cut(':').0.to_int() else panic("it begins with its date"))
    expect gives_dates(letter, deadline, hold) or hold < deadline
    expect letter.contains("has {in_days(days_of_hold)} left of its hold")
      == (hold >= deadline and days_of_hold is 1 | 7)
  }
}

test "whenever a team is asked and answers, it gets each reminder that's ahead, and no other" (
  notice_days: Notice,
  replaced_after: Days,
  asked_after: Days,
  answered_after: Days,
) with scenarios {
  set_time_limit(2m)
  asked_on = 1 + asked_after
  play(() => check_reminders(notice_days, 1 + replaced_after, asked_on, asked_on + answered_after))
}

test "two reminders that fall together are one letter, which gives both" with scenarios {
  asked_on = each(1, 7)
  play(() => check_reminders(10, 1, asked_on, asked_on))
}

test "reminders that are a minute or more apart don't fall together" {
  (now, deadline) = (Moment.epoch(), Moment.epoch() + day * 2)
  (gap, delay) = each((0s, 0s), (59s, 59s), (-59s, 0s), (1m, 0s), (-1m, -1m))
  hold = deadline + day * 6 + gap
  due = now + day + delay
  expect next(deadline, hold, now) == due
  expect (has_come(deadline, due, due) and has_come(hold, due, due)) == (-1m < gap < 1m)
}

test "after an outage of the server or the relay, one letter says what's left of both"
    with scenarios {
  is_server_down = each(true, false)
  (days, subject, of_hold) = each(
    (4, "Growth has 6 days left of its hold on Mailer.", "6 days left of its hold"),
    (5, "Growth has 1 day to move off Mailer.", "5 days left of its hold"),
    (11, "Growth has no notice left for Mailer.", "could be shut down at any time"),
  )
  play(() => {
    (mailer, growth) = (with_stencil(), lead("cy", "Growth"))
    wait(day * 4)
    mailer.ask([growth])
    mailer.register(growth, ["Send"])
    wait(1h)
    since = checkpoint()
    if is_server_down { kill() } else { set_peer("smtp", :down) }
    wait(day * days)
    if is_server_down { start([]) } else { set_peer("smtp", :ok) }
    wait(15m)
    expect letters_to("cy", since) is [letter]
      and letter.starts_with(subject)
      and letter.contains(of_hold)
  })
}

test "a hold's reminders follow a longer notice, and stop while the team is waiting"
    with scenarios {
  play(() => {
    (mailer, growth) = (with_stencil(), lead("cy", "Growth"))
    wait(day * 11)
    mailer.ask([growth])
    mailer.register(growth, ["Send"])
    mailer.lengthen(11)
    mailer.change_uses(growth, ["Send", "Bounces"])
    expect diaries(["cy"], 13, 17)[0].is_empty()
    mailer.change_uses(growth, ["Send"])
    expect subjects(diaries(["cy"], 18, 24)[0])
      == ["22: Growth has 1 day left of its hold on Mailer."]
  })
}

test "a team that takes back its move gets only the hold's reminder that's ahead" with scenarios {
  play(() => {
    (mailer, growth) = (with_stencil(), lead("cy", "Growth"))
    wait(day * 11)
    mailer.ask([growth])
    wait(1h)
    mailer.say_no(growth)
    mailer.register(growth, ["Send"])
    mailer.declare_moved(growth)
    expect diaries(["cy"], 13, 16)[0].is_empty()
    since = checkpoint()
    mailer.take_back_move(growth)
    expect letters_to("cy", since) is [letter]
      and letter.starts_with("Growth has no notice left for Mailer.")
      and gives_dates(letter, 11, 22)
    expect subjects(diaries(["cy"], 17, 24)[0])
      == ["21: Growth has 1 day left of its hold on Mailer."]
  })
}

test "a hold's reminder that's delayed carries the news of a later change" with scenarios {
  play(() => {
    (mailer, growth) = (with_stencil(), lead("cy", "Growth"))
    wait(day * 11)
    mailer.ask([growth])
    wait(1h)
    mailer.register(growth, ["Send", "Templates"])
    wait(day * 2)
    since = checkpoint()
    set_peer("smtp", :down)
    wait(day * 2)
    mailer.correct("Send", Directions { name: "Postbox", guide: "https://wiki.example/postbox" })
    set_peer("smtp", :ok)
    wait(15m)
    expect letters_to("cy", since) == [
      """
        Growth has 6 days left of its hold on Mailer.

        Your notice ran out on 2027-03-11 at 09:00 UTC. Since your team was asked, Mailer won't be shut down before 2027-03-22 at 09:00 UTC.

        The name, the description or the replacement's link has changed for:
        - Send

        https://app.example/services/{mailer.id}

        """,
    ]
  })
}

test "once a new deadline is later than a team's hold, no letter mentions the hold" with scenarios {
  play(() => {
    (mailer, growth) = (with_stencil(), lead("cy", "Growth"))
    wait(day * 11)
    mailer.ask([growth])
    wait(1h)
    mailer.register(growth, ["Send"])
    wait(23h)
    since = checkpoint()
    mailer.correct("Send", Directions { name: "Courier" })
    expect subjects(diaries(["cy"], 14, 24)[0])
      == ["16: Growth has 7 days to move off Mailer.", "22: Growth has 1 day to move off Mailer."]
    sent = letters_to("cy", since)
    expect sent.size == 3
    for letter in sent {
      expect letter.contains("Please move by 2027-03-23 at 09:00 UTC.")
      expect not ["hold", "asked", "2027-03-22"].any(word => letter.contains(word))
    }
  })
}
