// A shutdown that's recorded after the service was switched off.
import tasks
import test_tabs { css, open_blank_tab }
import time
import server/scenarios { checkpoint, day, kill, set_peer, start, wait }
import ./inbox { letters_to }
import ./main { play }
import ./scenes { Lead, Retiring, lead, refusal, small_service, teammate, with_postbox }
import ./history

// A time in March 2027, in UTC.
fn march(date: Int, clock: Str) -> Moment {
  time.parse("2027-03-{date.zero_pad(2)}T{clock}:00Z") else panic("that isn't a time")
}

// It's March 1. Billing has ticked Send, and so has until the 11th.
fn billed() -> (Retiring, Lead) {
  (mailer, billing) = (with_postbox(), lead("ann", "Billing"))
  mailer.register(billing, ["Send"])
  (mailer, billing)
}

test "only the owner gives a shutdown's time, and only once" with scenarios {
  play(() => {
    (mailer, billing) = billed()
    wait(day * 14)
    (olga, saturday) = (copy mailer.owner.client, march(13, "22:00"))
    expect refusal(billing.client, mailer.shutting_down([billing], at: saturday))
      == "Only the team that owns this service can do this."
    olga.send(mailer.shutting_down([billing], at: saturday))
    expect refusal(olga, mailer.shutting_down([billing], at: march(14, "22:00")))
      == "This service has already been shut down."
    expect mailer.board().service.shut_down_at == saturday

    line = olga.send(Server.history.page(mailer.id, "")).lines[0]
    expect line.actor == "olga" and line.at.round_down(1m) == march(15, "09:00")
    expect line.deed == "shut down Mailer, which was switched off on 2027-03-13 at 22:00 UTC"
  })
}

test "a time in the future or the far past is refused, and nothing changes" with scenarios {
  play(() => {
    (mailer, billing) = billed()
    wait(day * 14)
    (history, since) = (mailer.history(), checkpoint())
    for (at, told) in [
      (march(15, "09:01"), "That time is in the future."),
      (Moment.from_ms(time.max_millis), "That time is in the future."),
      (Moment.from_ms(time.min_millis), "That time is too early."),
    ] {
      expect refusal(mailer.owner.client, mailer.shutting_down([billing], at: at)).starts_with(told)
    }

    wait(1m)
    expect mailer.board().service.shut_down_at is none and mailer.history() == history
    expect since.outgoing_calls("MAIL").is_empty()
  })
}

table Obstacle | reason: Str {
  announcement | "The notice from its announcement ran until 2027-03-11 at 09:00 UTC."
  deadline     | "Growth had notice until 2027-03-14 at 09:00 UTC."
  silence      | "Growth was asked, and held it until 2027-03-14 at 09:00 UTC."
  hold         | "Growth was asked, and held it until 2027-03-14 at 09:00 UTC."
}

test "a shutdown can be dated in the minute that the last notice ran out, and no sooner"
    with scenarios {
  obstacle = Obstacle.all[each(0..Obstacle.all.size)]
  play(() => {
    (mailer, growth) = (with_postbox(), lead("cy", "Growth"))
    wait(day * 3)
    if obstacle is :silence | :hold { mailer.ask([growth]) }
    if obstacle is :hold { mailer.register(growth, ["Send"]) }
    if obstacle is :deadline {
      mailer.register(growth, ["Bounces"])
      mailer.replace("Bounces")
    }

    :not_before(earliest) = mailer.board().outlook else panic("it has a date")
    wait(day * 11)
    remaining: List<Lead> = if obstacle is :deadline | :hold { [growth] } else { [] }
    silent: List<Lead> = if obstacle is :silence { [growth] } else { [] }
    (olga, minute) = (copy mailer.owner.client, earliest.round_down(1m))
    expect refusal(olga, mailer.shutting_down(remaining, silent: silent, at: minute - 1m))
      == "That time is too early. {obstacle.reason}"
    olga.send(mailer.shutting_down(remaining, silent: silent, at: minute))
    expect mailer.board().service.shut_down_at == earliest
  })
}

table LateWord | deed: Str {
  moved        | "has moved"
  unticked     | "now uses Send"
  unregistered | "never used this service"
  said_no      | "doesn't use this service"
}

test "a shutdown can't be dated when a team was owed notice, though it has since let the owner off"
    with scenarios {
  word = LateWord.all[each(0..LateWord.all.size)]
  play(() => {
    (mailer, growth) = (with_postbox(), lead("cy", "Growth"))
    wait(day * 9)
    if word is :said_no {
      mailer.ask([growth])
    } else {
      mailer.register(growth, ["Send", "Bounces"])
    }

    wait(day * 4)
    match word {
      :moved => mailer.declare_moved(growth)
      :unticked => mailer.change_uses(growth, ["Send"])
      :unregistered => mailer.unregister(growth)
      :said_no => mailer.say_no(growth)
    }

    wait(day)
    remaining: List<Lead> = if word is :unticked { [growth] } else { [] }
    expect refusal(mailer.owner.client, mailer.shutting_down(remaining, at: march(13, "22:00")))
      == "That time is too early. Nothing changes after a shutdown, and on 2027-03-14 at 09:00 UTC cy said that Growth {word.deed}."
    mailer.owner.client.send(mailer.shutting_down(remaining, at: march(14, "09:00")))
  })
}

test "an earlier time doesn't get a shutdown past a team that's owed notice now" with scenarios {
  play(() => {
    (mailer, growth) = (with_postbox(), lead("cy", "Growth"))
    wait(day * 14)
    mailer.register(growth, ["Bounces"])
    expect refusal(mailer.owner.client, mailer.shutting_down(at: march(13, "22:00")))
      == "It can't be shut down yet. Growth is waiting for a replacement."
  })
}

test "when two owners give different times at once, just one of them is kept" with scenarios {
  play(() => {
    mailer = with_postbox()
    owners = [copy mailer.owner.client, teammate(mailer.owner, "pat").client]
    wait(day * 14, jumps: 2)
    times = [march(13, "22:00"), march(14, "22:00")]
    both = List.filled_by(2, i => owners[i].new_call(mailer.shutting_down(at: times[i])))
    simulate(only: [], () => {
      statuses = tasks.map_index(2, i => both[i].send().status())
      expect statuses.sorted() == [200, 400]
      expect mailer.board().service.shut_down_at == times[statuses.find(200) else never]
    })
  })
}

// ## The letters

test "remaining and silent teams are told the shutdown's time, even by a letter that's delayed"
    with scenarios {
  is_delayed = each(false, true)
  play(() => {
    ((mailer, billing), growth) = (billed(), lead("cy", "Growth"))
    _ = teammate(billing, "bo")
    wait(day)
    mailer.ask([growth])
    wait(day * 13)
    (olga, saturday, since) = (copy mailer.owner.client, march(13, "22:00"), checkpoint())
    expect refusal(olga, mailer.shutting_down([billing], at: saturday)).contains("have changed")
    if is_delayed { set_peer("smtp", :down) }
    olga.send(mailer.shutting_down([billing], silent: [growth], at: saturday))
    if is_delayed {
      kill()
      wait(day)
      set_peer("smtp", :ok)
      start([])
    }

    for (name, ran_out) in [
      ("ann", "Notice for Billing ran out on 2027-03-11"),
      ("bo", "Notice for Billing ran out on 2027-03-11"),
      ("cy", "Its time to answer ran out on 2027-03-12"),
    ] {
      expect letters_to(name, since) is [letter]
        and letter.contains("It was switched off on 2027-03-13 at 22:00 UTC.")
        and letter.contains(ran_out)
    }
  })
}

// ## Through the page

const time_field = "When it was switched off (optional)"

test "the screen, the timeline and the overview give the owner's time, and the history gives both"
    with scenarios, test_tabs {
  play(() => {
    mailer = billed().0
    cache = small_service(mailer.owner, "Cache")
    wait(day * 13)
    mailer.owner.client.send(cache.shutting_down())
    wait(day)
    tab = mailer.open_as(mailer.owner)
    tab.click("Shut down")
    tab.type(time_field, "2027-03-13T22:00")
    expect tab.texts(css("dialog strong")) == ["Billing"]
    tab.click("Shut down for good")
    expect tab.texts(css("#earliest dd"))[..2] == ["Mar 13, 2027", "At 10:00 PM"]
    expect tab.is_visible("Mar 1, 2027 to Mar 13, 2027")
    expect tab.attribute(css("#clocks .today"), "x1") == "100%"

    tab.click("History")
    expect tab.texts(css("#history .deed, #history small"))[..2] == [
      "olga shut down Mailer, which was switched off on 2027-03-13 at 22:00 UTC",
      "Mar 15, 2027, 9:00 AM",
    ]
    tab.visit("/")
    tab.click(css("th button", text: "Earliest shutdown"))
    expect tab.texts(css(".earliest")) == ["Done Mar 13, 2027", "Done Mar 14, 2027"]
  })
}

test "with no time given, a shutdown is dated when it's recorded" with scenarios, test_tabs {
  play(() => {
    mailer = billed().0
    wait(day * 14)
    (tab, since) = (mailer.open_as(mailer.owner), checkpoint())
    tab.click("Shut down")
    expect tab.is_focused("Cancel")
    wait(5m)
    tab.click("Shut down for good")
    expect tab.texts(css("#earliest dd"))[..2] == ["Mar 15, 2027", "At 9:05 AM"]
    expect letters_to("ann", since) is [letter] and letter.contains("on 2027-03-15 at 09:05 UTC")
    expect mailer.history()[0] == "shut down Mailer"
  })
}

test "a time that's refused stays in the dialog, to be corrected" with scenarios, test_tabs {
  (typed, told) = each(
    ("2027-03-15T10:00", "That time is in the future."),
    (
      "2027-03-10T22:00",
      "That time is too early. Billing had notice until 2027-03-11 at 09:00 UTC.",
    ),
  )
  play(() => {
    mailer = billed().0
    wait(day * 14)
    (tab, history, since) = (mailer.open_as(mailer.owner), mailer.history(), checkpoint())
    tab.click("Shut down")
    tab.type(time_field, typed)
    tab.click("Shut down for good")
    expect tab.texts(css("dialog .field-error")) == [told] and tab.value(time_field) == typed
    expect mailer.board().service.shut_down_at is none and mailer.history() == history
    expect letters_to("ann", since).is_empty()

    tab.type(time_field, "2027-03-15T08:00")
    tab.click("Shut down for good")
    expect tab.texts(css("#earliest dd"))[..2] == ["Mar 15, 2027", "At 8:00 AM"]
  })
}

test "the time stays in the dialog when a team registers as it's being sent"
    with scenarios, test_tabs {
  play(() => {
    (mailer, growth) = (billed().0, lead("cy", "Growth"))
    wait(day * 14)
    tab = mailer.open_as(mailer.owner)
    tab.click("Shut down")
    tab.type(time_field, "2027-03-13T22:00")
    tab.set_network(:late_request(2s))
    tab.click("Shut down for good")
    mailer.register(growth, [each("Send", "Bounces")])
    wait(10s)
    expect mailer.board().service.shut_down_at is none
    expect tab.texts(css("dialog strong")).has("Growth")
    expect tab.value(time_field) == "2027-03-13T22:00"
  })
}

// In the second case, Berlin's clocks go forward between the shutdown and its recording.
test "an owner types and reads the time in their own zone" with scenarios, test_tabs {
  date = each(13, 27)
  play(() => {
    mailer = billed().0
    wait(day * (date + 1))
    since = checkpoint()
    mailer.owner.client.open_tab("/", browser: "berlin").close()
    tab = open_blank_tab(browser: "berlin")
    tab.set_time_zone("Europe/Berlin")
    tab.visit("/services/{mailer.id}")
    tab.click("Shut down")
    tab.type(time_field, "2027-03-{date}T23:00")
    tab.click("Shut down for good")
    expect tab.texts(css("#earliest dd"))[..2] == ["Mar {date}, 2027", "At 11:00 PM"]
    expect letters_to("ann", since) is [letter] and letter.contains("2027-03-{date} at 22:00 UTC")
    expect mailer.history()[0].ends_with("2027-03-{date} at 22:00 UTC")
  })
}
