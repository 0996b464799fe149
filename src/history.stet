// What a version has, and how two versions differ.
//
// A version's history is every note from the first release down to that version, in order. Notes
// are named here by their positions in a history. Each `find_` function works out what a spec
// function of a like name describes, and shares no code with it.
import ./note { Effect }

pub data Entry { version: Text, note: Text, effect: Effect }

// A version has a change if the last note about it in its history adds it.
pub spec fn has(history: [Entry], change: Text) -> Bool {
  last = history.last() else return false
  if last.effect.change == change {
    last.effect.adds
  } else {
    has(history[..history.size - 1], change)
  }
}

// Whether this note adds a change, and no later one is about that change.
pub spec fn is_in_force(history: [Entry], at: Int) -> Bool {
  0 <= at < history.size and history[at].effect.adds and every later in at + 1..history.size {
    history[later].effect.change != history[at].effect.change
  }
}

// Whether this position comes after the notes that two histories share.
pub spec fn is_past_fork(one: [Entry], other: [Entry], at: Int) -> Bool {
  any earlier in 0..=at { one.get(earlier) != other.get(earlier) }
}

// How many of the notes at these positions are about `change`.
pub spec fn mentions(history: [Entry], positions: [Int], change: Text) -> Int {
  positions.count(at => history.get(at)?.effect.change == change)
}

// Whether this note is the speaker for a change that `history` has, which is the note that an
// answer lists it by. It's the first to add that change since the fork from `other`, because a
// reversal and the return that follows it cancel out. If there's no such note, it's the one in
// force.
pub spec fn is_speaker(history: [Entry], other: [Entry], at: Int) -> Bool {
  opaque
  Effect { change, adds } = history.get(at)?.effect else return false
  if is_past_fork(history, other, at) {
    adds and has(history, change) and every earlier in 0..at {
      history[earlier].effect != history[at].effect or not is_past_fork(history, other, earlier)
    }
  } else {
    is_in_force(history, at)
  }
}

// The positions, oldest first, of the notes that speak for a change which `other` lacks.
pub spec fn extras(history: [Entry], other: [Entry]) -> [Int] {
  range_list(0, history.size).filter(at => is_extra(history, other, at))
}

spec fn is_extra(history: [Entry], other: [Entry], at: Int) -> Bool {
  is_speaker(history, other, at) and not has(other, history[at].effect.change)
}

// The positions in the target's history, oldest first, of the notes that take a change from a
// customer who comes from `start`.
pub spec fn removals(start: [Entry], target: [Entry]) -> [Int] {
  range_list(0, target.size).filter(at => is_removal(start, target, at))
}

// Whether this note is on the target's branch, and reverses a change that the customer loses.
pub spec fn is_removal(start: [Entry], target: [Entry], at: Int) -> Bool {
  Effect { change, adds } = target.get(at)?.effect else return false
  not adds and is_past_fork(target, start, at) and has(start, change) and not has(target, change)
}

// How many notes two histories share before they fork.
pub fn shared_size(one: [Entry], other: [Entry]) -> Size {
  claim result <= one.size and result <= other.size and one[..result] == other[..result]
  claim result == one.size or result == other.size or one[result] != other[result]

  var size = 0
  while size < one.size and size < other.size and one[size] == other[size] { size += 1 }
  size
}

// Returns each change that a version has, with the position of the note in force.
fn find_in_force(history: [Entry]) -> Map<Text, Size> {
  claim every change: Text { result.has(change) == has(history, change) }
  claim every change, at in result {
    is_in_force(history, at) and history[at].effect.change == change
  }

  var in_force = Map<Text, Size>()
  for at, entry in history {
    invariant every change: Text { in_force.has(change) == has(history[..at], change) }
    invariant every change, given in in_force {
      is_in_force(history[..at], given) and history[given].effect.change == change
    }

    if entry.effect.adds {
      in_force[entry.effect.change] = at
    } else {
      _ = in_force.swap_remove(entry.effect.change)
    }
  }

  in_force
}

// Returns each change that `history` has, with the position of the note that speaks for it.
pub fn find_speakers(history: [Entry], other: [Entry]) -> Map<Text, Size> {
  claim every change: Text { result.has(change) == has(history, change) }
  claim every change, at in result {
    is_speaker(history, other, at) and history[at].effect.change == change
  }

  claim every at in 0..history.size {
    is_speaker(history, other, at) == (result.get(history[at].effect.change) == at)
  }

  fork = shared_size(history, other)
  prove every at in 0..history.size { is_past_fork(history, other, at) == (at >= fork) }

  var speakers = find_in_force(history)
  for at in reverse fork..history.size {
    invariant every change, given in speakers {
      history.get(given)?.effect == Effect { change, adds: true }
        and (given >= at or is_in_force(history, given))
        and every later in at..history.size {
          history[later].effect != history[given].effect or fork <= given <= later
        }
    }

    Effect { change, adds } = history[at].effect
    if adds and speakers.has(change) { speakers[change] = at }
  }

  speakers
}

// Returns the notes, oldest first, that give `history` a change which `other` lacks. These are what
// a customer gains by moving from `other`, and loses by moving to it.
pub fn find_extras(history: [Entry], other: [Entry]) -> List<Size> {
  claim result == extras(history, other)
  claim every at in result { at < history.size }

  (speakers, others_in_force) = (find_speakers(history, other), find_in_force(other))
  var found = List<Size>()
  for at, entry in history {
    invariant every earlier in found { earlier < at }
    invariant every i in 0..at { found.has(i) == is_extra(history, other, i) }

    if speakers.get(entry.effect.change) == at and not others_in_force.has(entry.effect.change) {
      found.push(at)
    }
  }

  proof is_filtered_range(found, history.size, at => is_extra(history, other, at))
  found
}

// Returns the notes on the target's branch, oldest first, that reverse a change which the customer
// loses. `lost` has those changes' positions in `start`. Any other reversal there is of work that
// they never had, or is cancelled by a return, or is one that they already have.
pub fn find_removals(lost: [Size], start: [Entry], target: [Entry]) -> List<Size> {
  proved require lost == extras(start, target)
  claim result == removals(start, target)
  claim every at in result { at < target.size }

  fork = shared_size(target, start)
  prove every at in 0..target.size { is_past_fork(target, start, at) == (at >= fork) }

  // Someone who goes back can lose a great deal, and needs no set of it.
  if target[fork..].all(entry => entry.effect.adds) { return [] }

  changes = Set.of(lost.map(at => start[at].effect.change))
  prove every change: Text { changes.has(change) == (mentions(start, lost, change) > 0) }
  prove every change: Text {
    changes.has(change) == (has(start, change) and not has(target, change))
  } by {
    has_a_speaker(start, target, change)
    extras_name_once(start, target, change, start.size)
  }

  var found = List<Size>()
  for at in fork..target.size {
    invariant every earlier in found { earlier < at }
    invariant every i in 0..at { found.has(i) == is_removal(start, target, i) }

    Effect { change, adds } = target[at].effect
    if not adds and changes.has(change) { found.push(at) }
  }

  proof is_filtered_range(found, target.size, at => is_removal(start, target, at))
  found
}

// Whether each of `entries`, coming after `history`, adds a change that's absent or reverses one
// that's there.
pub spec fn fits(history: [Entry], entries: [Entry]) -> Bool {
  every at in 0..entries.size {
    has(history + entries[..at], entries[at].effect.change) != entries[at].effect.adds
  }
}

// The same, of just those entries that are about one of `changes`.
pub spec fn fits_for(history: [Entry], entries: [Entry], changes: [Text]) -> Bool {
  every at in 0..entries.size {
    if changes.has(entries[at].effect.change) {
      has(history + entries[..at], entries[at].effect.change) != entries[at].effect.adds
    }
  }
}

// Returns the position of the first of `entries` that would do nothing after `history`, because it
// adds a change that's there already, or reverses one that isn't.
pub fn first_misfit(history: [Entry], entries: [Entry]) -> Size? {
  claim (result is none) == fits(history, entries)

  var present = Set.of(find_in_force(history).keys())
  for at, entry in entries {
    invariant every each: Text { present.has(each) == has(history + entries[..at], each) }

    if not apply_if_fits(edit present, entry.effect) { return at }
  }

  none
}

// Applies one note's effect to the changes that are present. Returns false if it would do nothing.
pub fn apply_if_fits(edit present: Set<Text>, effect: Effect) -> Bool {
  Effect { change, adds } = effect
  if present.has(change) == adds { return false }
  if adds { present.add(change) } else { _ = present.swap_remove(change) }
  true
}

// ## Lemmas

// A list that has the chosen positions, in order, is the only such list.
pub proof fn is_filtered_range(positions: [Int], size: Int, is_chosen: fn(Int) -> Bool) {
  require size >= 0, every at in positions { 0 <= at < size }
  require every i in 1..positions.size { positions[i - 1] < positions[i] }
  require every at in 0..size { positions.has(at) == is_chosen(at) }
  claim positions == range_list(0, size).filter(is_chosen)
  decreases size

  if size > 0 {
    earlier = if is_chosen(size - 1) { positions[..positions.size - 1] } else { positions }
    is_filtered_range(earlier, size - 1, is_chosen)
  }
}

pub proof fn has_what_is_in_force(history: [Entry], at: Int) {
  claim if is_in_force(history, at) { has(history, history[at].effect.change) }
}

// A change has a speaker just if the history has that change.
pub proof fn has_a_speaker(history: [Entry], other: [Entry], change: Text) {
  claim has(history, change) == any at in 0..history.size {
    is_speaker(history, other, at) and history[at].effect.change == change
  }

  if has(history, change) {
    prove any at in 0..history.size {
      is_in_force(history, at) and history[at].effect.change == change
    }

    // If the branch adds the change at all, one of its notes is the first to do so.
    has_first_and_last(history.size, at => {
      history.get(at)?.effect == Effect { change, adds: true } and is_past_fork(history, other, at)
    })
  }
}

// If any position is chosen, then one is the first and one is the last.
pub proof fn has_first_and_last(size: Int, is_chosen: fn(Int) -> Bool) {
  claim if any at in 0..size { is_chosen(at) } {
    (any first in 0..size {
      is_chosen(first) and every at in 0..first { not is_chosen(at) }
    })
      and (any last in 0..size {
        is_chosen(last) and every at in last + 1..size { not is_chosen(at) }
      })
  }

  decreases max(size, 0)

  if size > 0 { has_first_and_last(size - 1, is_chosen) }
}

// Among the first `size` notes, a change is extra just where a note speaks for it and `other` lacks
// it.
pub proof fn extras_name_once(history: [Entry], other: [Entry], change: Text, size: Int) {
  require 0 <= size <= history.size
  claim range_list(0, size)
      .filter(at => is_extra(history, other, at))
      .count(at => history.get(at)?.effect.change == change)
    == if not has(other, change) and any at in 0..size {
      is_speaker(history, other, at) and history[at].effect.change == change
    } {
      1
    } else {
      0
    }

  // No two notes speak for the same change.
  prove every at in 0..history.size {
    every earlier in 0..at {
      if is_speaker(history, other, at) and is_speaker(history, other, earlier) {
        history[earlier].effect.change != history[at].effect.change
      }
    }
  }
}

// Whether two lists have the same effects, except where both are about one of `changes`.
spec fn differ_only_among(one: [Entry], other: [Entry], changes: [Text]) -> Bool {
  one.size == other.size and every at in 0..one.size {
    one[at].effect == other[at].effect
      or (changes.has(one[at].effect.change) and changes.has(other[at].effect.change))
  }
}

// Moving notes among some changes can't make a note about another change misfit.
pub proof fn fits_after_moves(
  old_history: [Entry],
  old_entries: [Entry],
  history: [Entry],
  entries: [Entry],
  changes: [Text],
) {
  require fits(old_history, old_entries), fits_for(history, entries, changes)
  require differ_only_among(old_history, history, changes)
  require differ_only_among(old_entries, entries, changes)
  claim fits(history, entries)

  prove every at in 0..entries.size {
    has(history + entries[..at], entries[at].effect.change) != entries[at].effect.adds
  } by {
    has_other_changes_alike(
      old_history + old_entries[..at],
      history + entries[..at],
      changes,
      entries[at].effect.change,
    )
  }
}

proof fn has_other_changes_alike(one: [Entry], other: [Entry], changes: [Text], change: Text) {
  require differ_only_among(one, other, changes)
  claim changes.has(change) or has(one, change) == has(other, change)
  decreases one.size

  if one.size > 0 {
    has_other_changes_alike(one[..one.size - 1], other[..other.size - 1], changes, change)
  }
}
