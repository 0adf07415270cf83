// What a save of "Change what we use" changes, and what it leaves alone.
import test_tabs { BrowserTab, css }
import time
import server/scenarios { checkpoint, day, wait }
import ./main { play }
import ./scenes { Lead, Retiring, lead, with_stencil }

fn open_dialog(mailer: Retiring, person: Lead, team: Str) -> BrowserTab {
  tab = mailer.open_as(person)
  for target in ["More for {team}", "Change what we use"] { tab.click(target) }
  tab
}

test "unticking and ticking again changes nothing, and so blocks no shutdown's time"
    with scenarios, test_tabs {
  play(() => {
    (mailer, growth) = (with_stencil(), lead("cy", "Growth"))
    mailer.register(growth, ["Send", "Templates"])
    wait(day * 13)
    (history, since) = (mailer.history(), checkpoint())
    tab = open_dialog(mailer, growth, "Growth")
    for target in ["Send", "Send", "Save"] { tab.click(target) }
    expect tab.count(css("dialog")) == 0
    tab.close()

    wait(day)
    expect mailer.history() == history and since.outgoing_calls("MAIL").is_empty()
    saturday = time.parse("2027-03-13T22:00:00Z")
    mailer.owner.client.send(mailer.shutting_down([growth], at: saturday))
    expect mailer.board().service.shut_down_at == saturday
  })
}
