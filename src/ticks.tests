// What a save of "Change what we use" changes, and what it leaves alone.
import tasks
import test_tabs { BrowserTab, css }
import time
import server/scenarios { checkpoint, day, wait }
import ./main { play }
import ./scenes { Lead, Retiring, lead, teammate, with_stencil }
import ./registrations

fn open_dialog(mailer: Retiring, person: Lead, team: Str) -> BrowserTab {
  tab = mailer.open_as(person)
  for target in ["More for {team}", "Change what we use"] { tab.click(target) }
  tab
}

const capability_names: List<Text> = ["Send", "Bounces", "Templates", "Queue"]

fn ticked_in(tab: BrowserTab) -> List<Text> {
  capability_names.filter(name => tab.is_checked(name))
}

test "unticking and ticking again changes nothing, and so blocks no shutdown's time"
    with scenarios, test_tabs {
  play(() => {
    (mailer, growth) = (with_stencil(), lead("cy", "Growth"))
    mailer.register(growth, ["Send", "Templates"])
    wait(day * 13)
    (history, since) = (mailer.history(), checkpoint())
    tab = open_dialog(mailer, growth, "Growth")
    for target in ["Send", "Send", "Save"] { tab.click(target) }
    expect tab.count(css("dialog")) == 0
    tab.close()

    wait(day)
    expect mailer.history() == history and since.outgoing_calls("MAIL").is_empty()
    saturday = time.parse("2027-03-13T22:00:00Z")
    mailer.owner.client.send(mailer.shutting_down([growth], at: saturday))
    expect mailer.board().service.shut_down_at == saturday
  })
}

test "two teammates who tick different things keep both ticks" with scenarios, test_tabs {
  has_page_heard = each(true, false)
  play(() => {
    (mailer, ann) = (with_stencil(), lead("ann", "Billing"))
    bo = teammate(ann, "bo")
    mailer.register(ann, ["Send"])
    tab = open_dialog(mailer, ann, "Billing")
    tab.click("Templates")
    if not has_page_heard {
      tab.set_network(:late_request(10s))
      tab.click("Save")
    }

    mailer.change_uses(bo, ["Send", "Bounces"])
    wait(if has_page_heard { 1m } else { 5s })
    since = checkpoint()
    if has_page_heard {
      expect ticked_in(tab) == ["Send", "Bounces", "Templates"]
      expect tab.has_text(css("dialog"), "You'll have no deadline")
      tab.click("Save")
    }

    wait(1m)
    expect tab.count(css("dialog")) == 0
    expect mailer.board().teams[0].uses == ["Send", "Bounces", "Templates"]
    expect mailer.deadlines().is_empty() and since.outgoing_calls("MAIL").is_empty()
  })
}

test "a box that's put back follows a teammate's tick, and saving it adds no line"
    with scenarios, test_tabs {
  play(() => {
    (mailer, ann) = (with_stencil(), lead("ann", "Billing"))
    bo = teammate(ann, "bo")
    mailer.register(ann, ["Send"])
    tab = open_dialog(mailer, ann, "Billing")
    for _ in 0..2 { tab.click("Bounces") }
    mailer.change_uses(bo, ["Send", "Bounces"])
    wait(1m)
    expect ticked_in(tab) == ["Send", "Bounces"]
    history = mailer.history()
    tab.click("Save")
    expect tab.count(css("dialog")) == 0
    expect mailer.board().teams[0].uses == ["Send", "Bounces"] and mailer.history() == history
  })
}

test "a save is refused if it and a teammate's would leave no tick" with scenarios, test_tabs {
  play(() => {
    (mailer, ann) = (with_stencil(), lead("ann", "Billing"))
    bo = teammate(ann, "bo")
    mailer.register(ann, ["Send", "Templates"])
    tab = open_dialog(mailer, ann, "Billing")
    tab.click("Send")
    tab.set_network(:late_request(5s))
    tab.click("Save")
    mailer.change_uses(bo, ["Send"])
    history = mailer.history()
    wait(1m)
    expect tab.is_visible("Tick at least one capability.") and ticked_in(tab).is_empty()
    expect mailer.board().teams[0].uses == ["Send"] and mailer.history() == history
  })
}

test "of saves that arrive together, each keeps its tick, and the last tick stays" with scenarios {
  play(() => {
    (mailer, ann) = (with_stencil(), lead("ann", "Billing"))
    both = [teammate(ann, "bo").client, copy ann.client]
    mailer.register(ann, ["Send"])
    ids = ["Bounces", "Queue"].map(name => mailer.capability(name).id)
    for (is_ticked, statuses, count) in [(true, [200, 200], 2), (false, [200, 400], 1)] {
      replies = tasks.map_index(2, i => {
        changes = Map.of([ids[i]], id => (copy id, is_ticked))
        both[i].post_call(Server.registrations.change_uses(mailer.id, ann.team_id, changes))
      })

      expect replies.map(reply => reply.status()).sorted() == statuses
      expect mailer.board().teams[0].uses.count(name => name != "Send") == count
      if is_ticked { mailer.change_uses(ann, ["Bounces", "Queue"]) }
    }
  })
}

type Box = send | bounces | templates | queue

// Ann clicks a box in her dialog, or Bo saves a change to one, and her page hears of it.
type Turn = ann(Box) | bo(Box)

type Turns = List<Turn> where it.size <= 6

// Bo ticks or unticks a box, unless it's the last tick. `saved` follows that.
fn flip_as(bo: Lead, mailer: Retiring, box: Box, edit saved: List<Bool>) {
  if saved[Int(box)] and saved.count(it => it) == 1 { return }
  saved[Int(box)] = not saved[Int(box)]
  mailer.change_uses(bo, names_of(saved))
}

fn names_of(boxes: [Bool]) -> List<Text> {
  Box.all.filter(box => boxes[Int(box)]).map(box => capability_names[Int(box)])
}

test "a save changes the ticks that were changed in the dialog, and no others" (
  turns: Turns,
  unheard: Box?,
) with scenarios, test_tabs {
  set_time_limit(2m)
  play(() => {
    (mailer, ann) = (with_stencil(), lead("ann", "Billing"))
    bo = teammate(ann, "bo")
    var saved: List<Bool> = [true, false, true, false]
    var chosen: List<Bool?> = [none, none, none, none]
    mailer.register(ann, names_of(saved))
    tab = open_dialog(mailer, ann, "Billing")
    for turn in turns {
      match turn {
        :ann(box) => {
          i = Int(box)
          tab.click(capability_names[i])
          is_ticked = not (chosen[i] else saved[i])
          chosen[i] = if is_ticked == saved[i] { none } else { is_ticked }
        }
        :bo(box) => {
          flip_as(bo, mailer, box, edit saved)
          wait(15s)
        }
      }

      shown = names_of(List.filled_by(4, i => chosen[i] else saved[i]))
      expect ticked_in(tab) == shown
      expect tab.has_text(css("dialog"), "You'll have no deadline")
        == (shown.has("Bounces") or shown.has("Queue"))
    }

    tab.set_network(:late_request(5s))
    tab.click("Save")
    if unheard is some(box) { flip_as(bo, mailer, box, edit saved) }
    line_count = mailer.history().size
    wait(30s)
    wanted = names_of(List.filled_by(4, i => chosen[i] else saved[i]))
    uses = mailer.board().teams[0].uses
    expect uses == if wanted.is_empty() { names_of(saved) } else { wanted }
    expect tab.count(css("dialog")) == Int(wanted.is_empty())
    expect mailer.history().size - line_count == Int(uses != names_of(saved))
  })
}
