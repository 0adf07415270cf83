// A shutdown that's recorded after the service was switched off.
import tasks
import time
import server/scenarios { checkpoint, day, kill, set_peer, start, wait }
import ./letters { letters_to }
import ./main { play }
import ./scenes { Lead, Retiring, lead, refusal, teammate, with_postbox }
import ./history

// A time in March 2027, in UTC.
fn march(date: Int, clock: Str) -> Moment {
  time.parse("2027-03-{date.zero_pad(2)}T{clock}:00Z") else panic("that isn't a time")
}

// It's March 1. Billing has ticked Send, and so has until the 11th.
fn billed() -> (Retiring, Lead) {
  (mailer, billing) = (with_postbox(), lead("ann", "Billing"))
  mailer.register(billing, ["Send"])
  (mailer, billing)
}

test "only the owner gives a shutdown's time, and only once" with scenarios {
  play(() => {
    (mailer, billing) = billed()
    wait(day * 14)
    (olga, saturday) = (copy mailer.owner.client, march(13, "22:00"))
    expect refusal(billing.client, mailer.shutting_down([billing], at: saturday))
      == "Only the team that owns this service can do this."
    olga.send(mailer.shutting_down([billing], at: saturday))
    expect refusal(olga, mailer.shutting_down([billing], at: march(14, "22:00")))
      == "This service has already been shut down."
    expect mailer.board().service.shut_down_at == saturday

    line = olga.send(Server.history.page(mailer.id, "")).lines[0]
    expect line.actor == "olga" and line.at.round_down(1m) == march(15, "09:00")
    expect line.deed == "shut down Mailer, which was switched off on 2027-03-13 at 22:00 UTC"
  })
}

test "a time in the future or the far past is refused, and nothing changes" with scenarios {
  play(() => {
    (mailer, billing) = billed()
    wait(day * 14)
    (history, since) = (mailer.history(), checkpoint())
    for (at, told) in [
      (march(15, "09:01"), "That time is in the future."),
      (Moment.from_ms(time.max_millis), "That time is in the future."),
      (Moment.from_ms(time.min_millis), "That time is too early."),
    ] {
      expect refusal(mailer.owner.client, mailer.shutting_down([billing], at: at)).starts_with(told)
    }

    wait(1m)
    expect mailer.board().service.shut_down_at is none and mailer.history() == history
    expect since.outgoing_calls("MAIL").is_empty()
  })
}

table Obstacle | reason: Str {
  announcement | "The notice from its announcement ran until 2027-03-11 at 09:00 UTC."
  deadline     | "Growth had notice until 2027-03-14 at 09:00 UTC."
  silence      | "Growth was asked, and held it until 2027-03-14 at 09:00 UTC."
  hold         | "Growth was asked, and held it until 2027-03-14 at 09:00 UTC."
}

test "a shutdown can be dated in the minute that the last notice ran out, and no sooner"
    with scenarios {
  obstacle = Obstacle.all[each(0..Obstacle.all.size)]
  play(() => {
    (mailer, growth) = (with_postbox(), lead("cy", "Growth"))
    wait(day * 3)
    if obstacle is :silence | :hold { mailer.ask([growth]) }
    if obstacle is :hold { mailer.register(growth, ["Send"]) }
    if obstacle is :deadline {
      mailer.register(growth, ["Bounces"])
      mailer.replace("Bounces")
    }

    :not_before(earliest) = mailer.board().outlook else panic("it has a date")
    wait(day * 11)
    remaining: List<Lead> = if obstacle is :deadline | :hold { [growth] } else { [] }
    silent: List<Lead> = if obstacle is :silence { [growth] } else { [] }
    (olga, minute) = (copy mailer.owner.client, earliest.round_down(1m))
    expect refusal(olga, mailer.shutting_down(remaining, silent: silent, at: minute - 1m))
      == "That time is too early. {obstacle.reason}"
    olga.send(mailer.shutting_down(remaining, silent: silent, at: minute))
    expect mailer.board().service.shut_down_at == earliest
  })
}

table LateWord | deed: Str {
  moved        | "has moved"
  unticked     | "now uses Send"
  unregistered | "never used this service"
  said_no      | "doesn't use this service"
}

test "a shutdown can't be dated when a team was owed notice, though it has since let the owner off"
    with scenarios {
  word = LateWord.all[each(0..LateWord.all.size)]
  play(() => {
    (mailer, growth) = (with_postbox(), lead("cy", "Growth"))
    wait(day * 9)
    if word is :said_no {
      mailer.ask([growth])
    } else {
      mailer.register(growth, ["Send", "Bounces"])
    }

    wait(day * 4)
    match word {
      :moved => mailer.declare_moved(growth)
      :unticked => mailer.change_uses(growth, ["Send"])
      :unregistered => mailer.unregister(growth)
      :said_no => mailer.say_no(growth)
    }

    wait(day)
    remaining: List<Lead> = if word is :unticked { [growth] } else { [] }
    expect refusal(mailer.owner.client, mailer.shutting_down(remaining, at: march(13, "22:00")))
      == "That time is too early. Nothing changes after a shutdown, and on 2027-03-14 at 09:00 UTC cy said that Growth {word.deed}."
    mailer.owner.client.send(mailer.shutting_down(remaining, at: march(14, "09:00")))
  })
}

test "an earlier time doesn't get a shutdown past a team that's owed notice now" with scenarios {
  play(() => {
    (mailer, growth) = (with_postbox(), lead("cy", "Growth"))
    wait(day * 14)
    mailer.register(growth, ["Bounces"])
    expect refusal(mailer.owner.client, mailer.shutting_down(at: march(13, "22:00")))
      == "It can't be shut down yet. Growth is waiting for a replacement."
  })
}

test "when two owners give different times at once, just one of them is kept" with scenarios {
  play(() => {
    mailer = with_postbox()
    owners = [copy mailer.owner.client, teammate(mailer.owner, "pat").client]
    wait(day * 14, jumps: 2)
    times = [march(13, "22:00"), march(14, "22:00")]
    both = List.filled_by(2, i => owners[i].new_call(mailer.shutting_down(at: times[i])))
    simulate(only: [], () => {
      statuses = tasks.map_index(2, i => both[i].send().status())
      expect statuses.sorted() == [200, 400]
      expect mailer.board().service.shut_down_at == times[statuses.find(200) else never]
    })
  })
}

// ## The letters

test "remaining and silent teams are told the shutdown's time, even by a letter that's delayed"
    with scenarios {
  is_delayed = each(false, true)
  play(() => {
    ((mailer, billing), growth) = (billed(), lead("cy", "Growth"))
    _ = teammate(billing, "bo")
    wait(day)
    mailer.ask([growth])
    wait(day * 13)
    (olga, saturday, since) = (copy mailer.owner.client, march(13, "22:00"), checkpoint())
    expect refusal(olga, mailer.shutting_down([billing], at: saturday)).contains("have changed")
    if is_delayed { set_peer("smtp", :down) }
    olga.send(mailer.shutting_down([billing], silent: [growth], at: saturday))
    if is_delayed {
      kill()
      wait(day)
      set_peer("smtp", :ok)
      start([])
    }

    for (name, ran_out) in [
      ("ann", "Notice for Billing ran out on 2027-03-11"),
      ("bo", "Notice for Billing ran out on 2027-03-11"),
      ("cy", "Its time to answer ran out on 2027-03-12"),
    ] {
      expect letters_to(name, since) is [letter]
        and letter.contains("It was switched off on 2027-03-13 at 22:00 UTC.")
        and letter.contains(ran_out)
    }
  })
}
