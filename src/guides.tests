// The address of a replacement's migration guide, which the teams have to be able to read.
import test_tabs { css }
import server/scenarios { checkpoint, wait }
import ./main { play }
import ./scenes { lead, with_stencil }

table Form | presses: Str                             | submit: Str       | replacement: Str {
  correct  | "More for Send, Correct the replacement" | "Save"            | "Postbox"
  record   | "Record replacement for Bounces"         | "Record as ready" | "Catcher"
}

const guide_field = "Migration guide (optional)"

test "an address that wouldn't be a link is refused with the reason, and stays in the form"
    with scenarios, test_tabs {
  form = Form.all[each(0..Form.all.size)]
  link = each("https://wiki.example.com/postbox", "https://wiki.example.com/größe")
  play(() => {
    (mailer, billing) = (with_stencil(), lead("ann", "Billing"))
    mailer.register(billing, ["Send"])
    wait(1m)
    (listed, history, since) = (mailer.board().capabilities, mailer.history(), checkpoint())
    tab = mailer.open_as(mailer.owner)
    tab.click("Capabilities")
    for target in form.presses.split_text(", ") { tab.click(target) }
    tab.type("What to use instead", form.replacement)
    for (address, reason) in [
      ("https://wiki,example.com/postbox", "its host or port isn't valid"),
      ("https://acme@git.example.com/mail/postbox", "it has a user name"),
      (`https://wiki.example.com/view?path=docs\postbox.md`, "it has a backslash"),
    ] {
      tab.type(guide_field, address)
      tab.click(form.submit)
      expect tab.texts(css(".field-error")) is [message] and message.contains(reason)
      expect tab.value(guide_field) == address
    }

    wait(1m)
    expect mailer.board().capabilities == listed and mailer.history() == history
    expect since.outgoing_calls("MAIL").is_empty()
    tab.type(guide_field, link)
    tab.click(form.submit)
    reader = mailer.open_as(billing)
    reader.click("Capabilities")
    expect reader.attribute(form.replacement, "href") == link
  })
}

test "a refusal gives the reason that applies" {
  (address, reason) = each(
    ("https://", "host or port"),
    ("https://wiki.example.com:99999/", "host or port"),
    ("https://wiki,example.com/@acme?to=a@b", "host or port"),
    ("https://acme:secret@git.example.com", "user name"),
    (`https://wiki.example.com\postbox`, "backslash"),
    ("https://wiki.example.com/post\tbox", "control character"),
  )
  expect check_is_link(Link.of(address)) fails e and e.message.contains(reason)
}

expect check_is_link(Link.of(each("http://wiki", "https://größe.example/@acme/a b "))) == ()
