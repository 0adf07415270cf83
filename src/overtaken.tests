// Someone has a dialog open when another person changes what it's about.
import test_tabs { css }
import server/scenarios { wait }
import ./capabilities { Details, Directions }
import ./main { play }
import ./scenes { Lead, Retiring, lead, listed }

type Change =
  | list_more
  | describe
  | replace
  | correct
  | withdraw
  | lengthen
  | ask
  | register
  | tick_more
  | declare_moved

fn Change.make(self, mailer: Retiring, team: Lead) {
  match self {
    :list_more => mailer.list(["Queue"])
    :describe => mailer.update("Send", Details { name: "Send", description: "One at a time" })
    :replace => for name in ["Templates", "Bounces"] { mailer.replace(name) }
    :correct => mailer.correct("Send", Directions { name: "Courier" })
    :withdraw => mailer.withdraw("Send")
    :lengthen => mailer.lengthen(15)
    :ask => mailer.ask([lead("pat", "Payroll")])
    :register => mailer.register(team, ["Send"])
    :tick_more => mailer.change_uses(team, ["Send", "Bounces"])
    :declare_moved => mailer.declare_moved(team)
  }
}

// ## Decisions

// The last of `presses` confirms it.
table Decision | is_owners: Bool | presses: Str {
  delete       | true            | "Manage the service, Delete the service, Delete"
  remove       | true            | "Capabilities, More for Send, Remove the capability, Remove"
  withdraw     | true            | "Capabilities, More for Send, Withdraw the replacement, Withdraw"
  unregister   | false           | "More for Billing, We never used this, Take us off"
}

// Whether going ahead would erase what that change saved.
table Decision.erases(self, change: Change) -> Bool {
  :delete     | :list_more or :describe or :replace or :correct or :lengthen or :ask => true
  :remove     | :describe or :correct => true
  :withdraw   | :correct              => true
  :unregister | :tick_more            => true
  _           | _                     => false
}

test "no decision erases what was saved after it was asked about" with scenarios, test_tabs {
  decision = Decision.all[each(0..Decision.all.size)]
  changes = Change.all.filter(it => decision.erases(it))
  (change, has_page_heard) = (changes[each(0..changes.size)], each(false, true))
  play(() => {
    (mailer, ann) = (listed(), lead("ann", "Billing"))
    mailer.replace("Send")
    if not decision.is_owners { mailer.register(ann, ["Send"]) }
    tab = mailer.open_as(if decision.is_owners { mailer.owner } else { ann })
    presses = decision.presses.split_text(", ").list()
    confirm = presses.last() else never
    for target in presses[..presses.size - 1] { tab.click(target) }
    if not has_page_heard {
      tab.set_network(:late_request(5s))
      tab.click(confirm)
    }

    change.make(mailer, ann)
    saved = scenarios.stored_rows("history")
    wait(15s)
    if has_page_heard { tab.click(confirm) }
    expect scenarios.stored_rows("history") == saved
    expect tab.screen().contains("changed")
  })
}

// ## Forms

// A form with no `field` has ticks.
table Form      | field: Str            | presses: Str {
  register      | ""                    | "Tick what we use"
  change_uses   | ""                    | "More for Search, Change what we use"
  service       | "Service name"        | "Manage the service, Edit details or notice"
  capability    | "Name"                | "Capabilities, More for Send, Edit details or estimate"
  record_held   | "What to use instead" | "Record replacement for Bounces"
  record_listed | "What to use instead" | "Capabilities, Record replacement for Templates"
  correct       | "What to use instead" | "Capabilities, More for Send, Correct the replacement"
}

test "each form keeps what's in it while others change the service" with scenarios, test_tabs {
  form = Form.all[each(0..Form.all.size)]
  play(() => {
    (mailer, ann, bo) = (listed(), lead("ann", "Billing"), lead("bo", "Search"))
    mailer.replace("Send")
    mailer.register(bo, ["Bounces"])
    tab = mailer.open_as(match form {
      :register => ann
      :change_uses => bo
      else => mailer.owner
    })

    for target in form.presses.split_text(", ") { tab.click(target) }
    if form.field == "" { tab.click("Templates") } else { tab.type(form.field, "Typed") }
    for change in Change.all {
      change.make(mailer, if change is :register { ann } else { bo })
      wait(15s)
      expect tab.count(css("dialog form")) == 1
      expect if form.field == "" {
        tab.is_checked("Templates")
      } else {
        tab.value(form.field) == "Typed"
      }
    }
  })
}
