// Teams, services and capabilities are known by their names, so two of a kind can't share one.
import calls
import unicode

// `saved` has the id and the name of each of that kind. One may always keep the name that it has,
// so that two which another build told apart can still be edited.
pub fn check_unused(id: Str, name: Str, saved: [(Text, Text)]) {
  wanted = sort_key(name)
  holders = saved.filter(((_, other)) => sort_key(other) == wanted).map(((holder, _)) => holder)
  if not holders.is_empty() and not holders.has(id) {
    fail calls.invalid("That name is already in use.", field: "name")
  }
}

// Whether two names for a replacement count as one. Here "Post box" is "Postbox" too.
pub fn are_alike(one: Str, other: Str) -> Bool {
  sort_key(one).replace(" ", "") == sort_key(other).replace(" ", "")
}

// This ignores case, how the words are spaced, and any characters that can't be seen.
pub fn sort_key(name: Str) -> Text {
  visible = unicode.split_where(name, unicode.is_default_ignorable).join("")
  unicode.name_key(unicode.words(visible).join(" "))
}
