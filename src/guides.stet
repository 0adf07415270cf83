// A migration guide's address is only saved if the teams would get it as a link.
import calls
import ./rows { Link }

pub fn check_is_link(guide: Link?) {
  claim succeeds == (guide is not some(address) or safe_href(address) is not none)

  if guide is some(address) and safe_href(address) is none {
    fail calls.invalid("Teams wouldn't get this as a link, since {flaw(address)}.", field: "guide")
  }
}

const ends_host = ascii_set("/?#")

// Says why `safe_href` refuses an address.
fn flaw(address: Link) -> Str {
  rest = address.cut_text("://").1 else panic("a Link begins with its scheme")
  if address.has('\\') {
    "it has a backslash. Write %5C or / in its place"
  } else if rest.bytes[..(rest.bytes.find_in(ends_host) else rest.size)].has('@') {
    "it has a user name. Leave out the name and the @"
  } else if address.trim().bytes.any(byte => byte < ' ') {
    "it has a tab or another control character"
  } else {
    "its host or port isn't valid"
  }
}
