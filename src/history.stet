// What a version has, and how two versions differ.
//
// A version's history is every note from the first release down to that version, in order. Notes
// are named here by their positions in a history.
import ./note { Effect }

pub data Entry { version: Text, note: Text, effect: Effect }

// Returns each change that a version has, with the position of the note that gave it.
pub fn holdings(history: [Entry]) -> Map<Text, Size> {
  var held = Map<Text, Size>()
  for at, entry in history {
    if entry.effect.adds {
      held[entry.effect.change] = at
    } else {
      _ = held.swap_remove(entry.effect.change)
    }
  }

  held
}

// Returns the notes, oldest first, that give `history` a change which `other` lacks. These are what
// a customer gains by moving from `other`, and loses by moving to it.
pub fn only_in(history: [Entry], other: [Entry]) -> List<Size> {
  (held, held_by_other) = (holdings(history), holdings(other))
  var found = List<Size>()
  for at, entry in history {
    change = entry.effect.change
    if held.get(change) == at and not held_by_other.has(change) { found.push(at) }
  }

  found
}

// Returns the position of the first of `entries` that would do nothing after `history`, because it
// adds a change that's there already, or reverses one that isn't.
pub fn first_misfit(history: [Entry], entries: [Entry]) -> Size? {
  var held = Set.of(holdings(history).keys())
  for at, entry in entries {
    Effect { change, adds } = entry.effect
    if held.has(change) == adds { return at }
    if adds { held.add(change) } else { _ = held.swap_remove(change) }
  }

  none
}
