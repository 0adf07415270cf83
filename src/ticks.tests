// What a save of "Change what we use" changes, and what it leaves alone.
import test_tabs { BrowserTab, css }
import time
import server/scenarios { checkpoint, day, wait }
import ./main { play }
import ./scenes { Lead, Retiring, lead, teammate, with_stencil }

fn open_dialog(mailer: Retiring, person: Lead, team: Str) -> BrowserTab {
  tab = mailer.open_as(person)
  for target in ["More for {team}", "Change what we use"] { tab.click(target) }
  tab
}

const capability_names: List<Text> = ["Send", "Bounces", "Templates", "Queue"]

fn ticked_in(tab: BrowserTab) -> List<Text> {
  capability_names.filter(name => tab.is_checked(name))
}

test "unticking and ticking again changes nothing, and so blocks no shutdown's time"
    with scenarios, test_tabs {
  play(() => {
    (mailer, growth) = (with_stencil(), lead("cy", "Growth"))
    mailer.register(growth, ["Send", "Templates"])
    wait(day * 13)
    (history, since) = (mailer.history(), checkpoint())
    tab = open_dialog(mailer, growth, "Growth")
    for target in ["Send", "Send", "Save"] { tab.click(target) }
    expect tab.count(css("dialog")) == 0
    tab.close()

    wait(day)
    expect mailer.history() == history and since.outgoing_calls("MAIL").is_empty()
    saturday = time.parse("2027-03-13T22:00:00Z")
    mailer.owner.client.send(mailer.shutting_down([growth], at: saturday))
    expect mailer.board().service.shut_down_at == saturday
  })
}

test "two teammates who tick different things keep both ticks" with scenarios, test_tabs {
  has_page_heard = each(true, false)
  play(() => {
    (mailer, ann) = (with_stencil(), lead("ann", "Billing"))
    bo = teammate(ann, "bo")
    mailer.register(ann, ["Send"])
    tab = open_dialog(mailer, ann, "Billing")
    tab.click("Templates")
    if not has_page_heard {
      tab.set_network(:late_request(10s))
      tab.click("Save")
    }

    mailer.change_uses(bo, ["Send", "Bounces"])
    wait(if has_page_heard { 1m } else { 5s })
    since = checkpoint()
    if has_page_heard {
      expect ticked_in(tab) == ["Send", "Bounces", "Templates"]
      expect tab.has_text(css("dialog"), "You'll have no deadline")
      tab.click("Save")
    }

    wait(1m)
    expect tab.count(css("dialog")) == 0
    expect mailer.board().teams[0].uses == ["Send", "Bounces", "Templates"]
    expect mailer.deadlines().is_empty() and since.outgoing_calls("MAIL").is_empty()
  })
}

test "a save is refused if it and a teammate's would leave no tick" with scenarios, test_tabs {
  play(() => {
    (mailer, ann) = (with_stencil(), lead("ann", "Billing"))
    bo = teammate(ann, "bo")
    mailer.register(ann, ["Send", "Templates"])
    tab = open_dialog(mailer, ann, "Billing")
    tab.click("Send")
    tab.set_network(:late_request(5s))
    tab.click("Save")
    mailer.change_uses(bo, ["Send"])
    history = mailer.history()
    wait(1m)
    expect tab.is_visible("Tick at least one capability.") and ticked_in(tab).is_empty()
    expect mailer.board().teams[0].uses == ["Send"] and mailer.history() == history
  })
}
