// The reminders of a team that was asked and has registered, so that it has a deadline and a hold.
import server/scenarios { checkpoint, day, kill, start, wait }
import ./letters { letters_to }
import ./main { play }
import ./scenes { lead, teammate, with_stencil }

// Lets a day pass for each of these dates in March. Returns, for each person, the date and the text
// of each letter that they got.
fn diaries(names: [Str], first_date: Int, last_date: Int) -> List<List<Text>> {
  wait(20s)
  var found = List.filled(names.size, List<Text>())
  for date in first_date..=last_date {
    since = checkpoint()
    wait(day, jumps: 2)
    for i, name in names {
      for letter in letters_to(name, since) { found[i].push("{date}: {letter}") }
    }
  }

  found
}

fn subjects(diary: [Text]) -> List<Text> { diary.map(letter => Text(letter.lines()[0])) }

fn gives_dates(letter: Str, deadline: Int, hold: Int) -> Bool {
  [deadline, hold].all(date => letter.contains("2027-03-{date.zero_pad(2)} at 09:00 UTC"))
}

test "a team whose notice has run out is reminded twice of its hold, until it moves"
    with scenarios {
  play(() => {
    (mailer, growth, search) = (with_stencil(), lead("cy", "Growth"), lead("bo", "Search"))
    _ = teammate(growth, "di")
    wait(day * 11)
    mailer.ask([growth, search])
    wait(1h)
    for team in [growth, search] { mailer.register(team, ["Send"]) }
    names: [Str] = ["cy", "di", "bo"]
    expect diaries(names, 13, 14).all(diary => diary.is_empty())
    kill()
    start([])
    first = diaries(names, 15, 16)
    mailer.declare_moved(search)
    rest = diaries(names, 17, 23)
    for i in 0..2 {
      expect subjects(first[i] + rest[i]) == [
        "15: Growth has 7 days left of its hold on Mailer.",
        "21: Growth has 1 day left of its hold on Mailer.",
      ]
      expect (first[i] + rest[i]).all(letter => gives_dates(letter, 11, 22))
    }

    expect subjects(first[2] + rest[2]) == ["15: Search has 7 days left of its hold on Mailer."]
  })
}

test "a team is reminded of both its deadline and its hold, and a waiting team of neither"
    with scenarios {
  play(() => {
    (mailer, growth, search) = (with_stencil(), lead("cy", "Growth"), lead("bo", "Search"))
    wait(day * 4)
    mailer.ask([growth, search])
    wait(1h)
    mailer.register(growth, ["Send"])
    mailer.register(search, ["Bounces"])
    got = diaries(["cy", "bo"], 6, 16)
    expect subjects(got[0]) == [
      "8: Growth has 7 days left of its hold on Mailer.",
      "10: Growth has 1 day to move off Mailer.",
      "14: Growth has 1 day left of its hold on Mailer.",
    ]
    expect got[0].all(letter => gives_dates(letter, 11, 15)) and got[1].is_empty()
  })
}
