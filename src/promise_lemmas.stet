// Lemmas for the proofs in promises.stet. None of these is a promise itself.
part of promises

proof fn is_reversed_after(history: [Entry], size: Int, change: Text) {
  require 0 <= size <= history.size, has(history[..size], change), not has(history, change)
  claim any at in size..history.size {
    history[at].effect.change == change and not history[at].effect.adds
  }

  decreases history.size

  if size < history.size and history[history.size - 1].effect.change != change {
    is_reversed_after(history[..history.size - 1], size, change)
  }
}

proof fn marks_decide_history(one: State, other: State, version: Text) {
  require one.is_valid(), other.is_valid()
  require have_same_places(one.published.releases, other.published.releases)
  require every id: Text { one.note_row(id)?.mark == other.note_row(id)?.mark }
  claim one.published.history_of(version) == other.published.history_of(version)

  prove every id: Text {
    every hops: Hops {
      if one.first_note(id, hops.count) is not none {
        one.note_row(id)?.effect == other.note_row(id)?.effect
      }
    }
  } by {
    marks_decide_effect(one, other, id, hops.count)
  }

  // Both have the same notes in the same places, and each entry has its note's effect.
  histories_line_up(one.published, other.published, version)
  has_published_notes(one.published, version)
  has_published_notes(other.published, version)  // as it does on the other server
}

proof fn marks_decide_effect(one: State, other: State, id: Text, hops: Int) {
  require one.has_valid_notes(), other.has_valid_notes()
  require every each: Text { one.note_row(each)?.mark == other.note_row(each)?.mark }
  claim if one.first_note(id, hops) is not none {
    one.note_row(id)?.effect == other.note_row(id)?.effect
  }

  decreases max(hops, 0)

  if hops > 0 and one.note_row(id)?.mark.of is some(of) {
    marks_decide_effect(one, other, of, hops - 1)
  }
}

proof fn is_listed_once(
  state: State,
  items: [Item],
  entries: [Entry],
  other: [Entry],
  change: Text,
) {
  require every entry in entries {
    is_about(state, entry.note, change) == (entry.effect.change == change)
  }

  require describes(items, state.published, entries, extras(entries, other))
  claim items.count(item => is_about(state, item.note, change))
    == if has(entries, change) and not has(other, change) { 1 } else { 0 }

  has_a_speaker(entries, other, change)
  extras_name_once(entries, other, change, entries.size)
  counts_agree(
    items,
    item => is_about(state, item.note, change),
    extras(entries, other),
    at => entries.get(at)?.effect.change == change,
  )
}

proof fn lists_only_what_differs(
  state: State,
  items: [Item],
  entries: [Entry],
  other: [Entry],
  change: Text,
) {
  require every entry in entries {
    is_about(state, entry.note, change) == (entry.effect.change == change)
  }

  require describes(items, state.published, entries, extras(entries, other))
  require has(entries, change) == has(other, change)
  claim items.all(item => not is_about(state, item.note, change))

  is_listed_once(state, items, entries, other, change)
}

// Each entry of a history is about the change that its note's marks lead to, and about no other.
proof fn entries_follow_marks(state: State, version: Text) {
  require state.is_valid()
  claim every entry in state.published.history_of(version) {
    every change: Text {
      is_about(state, entry.note, change) == (entry.effect.change == change)
    }
  }

  has_published_notes(state.published, version)
  prove every id: Text {
    every hops: Hops {
      if state.first_note(id, hops.count) is some(first) {
        state.note_row(id)?.effect.change == first
      }
    }
  } by {
    effect_names_first_note(state, id, hops.count)
  }
}

proof fn effect_names_first_note(state: State, id: Text, hops: Int) {
  require state.is_valid()
  claim if state.first_note(id, hops) is some(first) { state.note_row(id)?.effect.change == first }
  decreases max(hops, 0)

  if hops > 0 and state.note_row(id)?.mark.of is some(of) {
    effect_names_first_note(state, of, hops - 1)
  }
}

proof fn counts_agree<A: Exact, B: Exact>(a: [A], f: fn(A) -> Bool, b: [B], g: fn(B) -> Bool) {
  require a.size == b.size, every i in 0..a.size { f(a[i]) == g(b[i]) }
  claim a.count(f) == b.count(g)
}

// If a history lacks a change, each note that adds it has a reversal after it.
proof fn is_reversed_again(history: [Entry], change: Text) {
  claim has(history, change) or every at in 0..history.size {
    if history[at].effect == Effect { change, adds: true } {
      any later in at + 1..history.size { history[later].effect == Effect { change, adds: false } }
    }
  }

  decreases history.size

  if history.size > 0 { is_reversed_again(history[..history.size - 1], change) }
}

// The exact choice has only notes that are past the fork, and are about a change that differs.
proof fn chooses_only_differences(start: [Entry], target: [Entry]) {
  claim every at in 0..start.size {
    if is_undone(start, target, at) {
      is_past_fork(start, target, at)
        and has(start, start[at].effect.change) != has(target, start[at].effect.change)
    }
  } by {
    undoes_only_a_difference(start, target, at)
  }

  claim every at in 0..target.size {
    if is_applied(start, target, at) {
      is_past_fork(start, target, at)
        and has(start, target[at].effect.change) != has(target, target[at].effect.change)
    }
  }
}

proof fn undoes_only_a_difference(start: [Entry], target: [Entry], at: Int) {
  require 0 <= at < start.size
  claim if is_undone(start, target, at) {
    is_past_fork(start, target, at)
      and has(start, start[at].effect.change) != has(target, start[at].effect.change)
  }
}

// The exact choice has one note for a change that differs, and none for any other.
proof fn chooses_once(start: List<Entry>, target: List<Entry>, change: Text) {
  claim mentions(start, to_undo(start, target), change)
      + mentions(target, to_apply(start, target), change)
    == if has(start, change) != has(target, change) { 1 } else { 0 }

  chooses_only_differences(start, target)
  chooses_for_a_loss(start, target, change)
  chooses_for_a_gain(start, target, change)
  prove not (undoes(start, target, change) and applies(start, target, change))
  counts_at_most_one(
    start.size,
    at => is_undone(start, target, at),
    at => start.get(at)?.effect.change == change,
  )
  counts_at_most_one(
    target.size,
    at => is_applied(start, target, at),
    at => target.get(at)?.effect.change == change,
  )
}

spec fn undoes(start: [Entry], target: [Entry], change: Text) -> Bool {
  any at in 0..start.size {
    is_undone(start, target, at) and start[at].effect.change == change
  }
}

spec fn applies(start: [Entry], target: [Entry], change: Text) -> Bool {
  any at in 0..target.size {
    is_applied(start, target, at) and target[at].effect.change == change
  }
}

// It's the last reversal on the target's branch, or else the change's speaker.
proof fn chooses_for_a_loss(start: [Entry], target: [Entry], change: Text) {
  claim if has(start, change) and not has(target, change) {
    undoes(start, target, change) or applies(start, target, change)
  }

  has_a_speaker(start, target, change)
  if has(start, change) {
    has_first_and_last(target.size, at => is_reversal_on_branch(target, start, at, change))
  }
}

// It's the change's speaker, unless that's from before the fork. Then the customer's own branch
// reversed it.
proof fn chooses_for_a_gain(start: [Entry], target: [Entry], change: Text) {
  claim if has(target, change) and not has(start, change) {
    undoes(start, target, change) or applies(start, target, change)
  }

  has_a_speaker(target, start, change)
  if has(target, change) {
    has_first_and_last(start.size, at => is_reversal_on_branch(start, target, at, change))
  }
}

// If no two chosen positions are about the same thing, it's counted once or not at all.
proof fn counts_at_most_one(size: Int, is_chosen: fn(Int) -> Bool, is_about: fn(Int) -> Bool) {
  require size >= 0
  require every at in 0..size {
    every earlier in 0..at {
      not (is_chosen(at) and is_about(at) and is_chosen(earlier) and is_about(earlier))
    }
  }

  claim range_list(0, size).filter(is_chosen).count(is_about)
    == if any at in 0..size { is_chosen(at) and is_about(at) } { 1 } else { 0 }
  decreases size

  if size > 0 { counts_at_most_one(size - 1, is_chosen, is_about) }
}
