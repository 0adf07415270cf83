// Follows the example in README.md, step by step.
import test_tabs { BrowserTab, css, open_tab }
import server/scenarios { checkpoint }
import ./account { join_by_form }
import ./inbox { subjects_to }
import ./main { play }

fn record_replacement(tab: BrowserTab, capability: Str, replacement: Str) {
  tab.click(css("#holdups [aria-label='Record replacement for {capability}']"))
  tab.type("What to use instead", replacement)
  tab.click("Record as ready")
}

test "a newcomer gets from the first account to a team's deadline" with scenarios, test_tabs {
  play(() => {
    tab = open_tab("/")
    join_by_form(tab, "ann")
    since = checkpoint()
    tab.click("Teams")
    for name in ["Platform", "Billing"] {
      tab.click("Start a team")
      tab.type("Team name", name)
      tab.click("Start team")
    }

    for target in ["Overview", "Retire a service"] { tab.click(target) }
    tab.type("Service name", "Mailer")
    tab.type("Days of notice", "10")
    tab.type("Owned by", "Platform")
    tab.click("Announce")
    for name in ["Send", "Bounces"] {
      tab.type("New capability", name)
      tab.click("Add capability")
    }

    expect tab.is_visible("Does Billing use this?")
    for target in ["Tick what we use", "Send", "Bounces", "Register"] { tab.click(target) }
    expect tab.is_visible("Billing: no deadline")
    record_replacement(tab, "Send", "Postbox")
    expect tab.is_visible("Billing: no deadline")
    record_replacement(tab, "Bounces", "Catcher")
    expect tab.is_visible("Billing: 10 days left") and tab.is_visible("We've moved")
    expect tab.has_text(css(".my-clock"), "Move by Mar 11, 2027")
    expect subjects_to("ann", since) == ["Billing has 10 days to move off Mailer."]
  })
}
