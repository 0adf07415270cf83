// Teams, services and capabilities are known by their names, so two of a kind can't share one.
import calls
import unicode

pub fn check_unused(name: Str, taken: [Text]) {
  if taken.any(other => sort_key(other) == sort_key(name)) {
    fail calls.invalid("That name is already in use.", field: "name")
  }
}

// This ignores case, and any spaces around the name.
pub fn sort_key(name: Str) -> Text { unicode.name_key(name) }
