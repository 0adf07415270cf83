// What a person changed in their team's ticks. The server saves by this, and the page shows the
// result first.

// By capability, whether they ticked it or unticked it. One that they left alone isn't there.
pub type Changes = Map<Text, Bool>

// The ticks that stay keep their order, and new ones follow.
pub fn apply(saved: [Text], changes: Changes) -> List<Text> {
  claim every id: Text { result.has(id) == (changes.get(id) else saved.has(id)) }

  kept = saved.filter(id => changes.get(id) != false)
  kept + changes.keys().filter(id => changes.get(id) == true and not saved.has(id))
}
