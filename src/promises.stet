// What customers are promised, proved from the developers' marks through to the answer. Nothing
// calls this code. `State.rules` proves that the stored data is always valid, and these start from
// that.
import ./history {
  Entry, extras, extras_name_once, has, has_what_is_in_force, is_in_force, is_past_fork,
}
import ./privacy { answer_has_no_other_source }
import ./published { has_published_notes, have_same_places, histories_line_up }
import ./state { Hops, State }
import ./summary { Item, between, describes, has_removal }

// Whether following this note's marks, through any backports and reversals, leads to `change`.
spec fn is_about(state: State, id: Text, change: Text) -> Bool {
  any hops: Hops { state.first_note(id, hops.count) == change }
}

// Rule 1. If a note gave me a fix that I still have, nothing that I gain is that fix or a copy of
// it.
pub proof fn a_fix_that_i_have_is_never_new(
  state: State,
  from: Text,
  to: Text,
  mine: Int,
  fix: Text,
) {
  require state.is_valid()

  spec start = state.published.history_of(from)

  require is_in_force(start, mine) and is_about(state, start[mine].note, fix)

  claim if between(state.published, from, to) returns answer {
    every item in answer.gained { not is_about(state, item.note, fix) }
  }

  // In both histories, the marks say what the effects do.
  entries_follow_marks(state, from)
  entries_follow_marks(state, to)
  has_what_is_in_force(start, mine)
}

// Rule 2. A change that neither version has, as when it was made and reversed between them, is in
// no item or step. Nor is one that both have.
pub proof fn what_doesnt_differ_appears_nowhere(state: State, from: Text, to: Text, change: Text) {
  require state.is_valid()
  require has(state.published.history_of(from), change)
    == has(state.published.history_of(to), change)
  claim if between(state.published, from, to) returns answer {
    answer.gained.all(item => not is_about(state, item.note, change))
      and answer.lost.all(item => not is_about(state, item.note, change))
      and answer.removals.all(item => not is_about(state, item.note, change))
      and answer.steps.all(step => not is_about(state, step.note, change))
  }

  // In both histories, the marks say what the effects do.
  entries_follow_marks(state, from)
  entries_follow_marks(state, to)
}

// Rule 1. A change that only the target has is gained once, and one that only the start has is lost
// once.
pub proof fn what_differs_is_listed_once(state: State, from: Text, to: Text, change: Text) {
  require state.is_valid()

  spec had = has(state.published.history_of(from), change)
  spec will_have = has(state.published.history_of(to), change)
  claim if between(state.published, from, to) returns answer {
    answer.gained.count(item => is_about(state, item.note, change))
        == (if will_have and not had { 1 } else { 0 })
      and answer.lost.count(item => is_about(state, item.note, change))
        == (if had and not will_have { 1 } else { 0 })
  }

  // In both histories, the marks say what the effects do.
  entries_follow_marks(state, from)
  entries_follow_marks(state, to)
  spec (start, target) = (state.published.history_of(from), state.published.history_of(to))
  if between(state.published, from, to) returns answer {
    is_listed_once(state, answer.gained, target, start, change)
    is_listed_once(state, answer.lost, start, target, change)
  }
}

// Rule 7. An answer depends on how the notes now read, and not on how they came to. So a server
// that was corrected answers like one where each note was published that way.
pub proof fn only_how_notes_now_read_matters(one: State, other: State, from: Text, to: Text) {
  require one.is_valid(), other.is_valid()
  require have_same_places(one.published.releases, other.published.releases)
  require every id: Text {
    one.note_row(id)?.mark == other.note_row(id)?.mark
      and one.published.notes.row(id)?.wording == other.published.notes.row(id)?.wording
  }

  claim if between(one.published, from, to) returns answer {
    if between(other.published, from, to) returns again { again == answer }
  }

  // The same marks give the same effects, so both histories are alike on the two servers.
  marks_decide_history(one, other, from)
  marks_decide_history(one, other, to)
  answer_has_no_other_source(one.published, other.published, from, to)
}

// Rule 6. If I lose a change, each note on my way up that reverses it is in my answer, with its
// own words and its version.
pub proof fn what_is_taken_from_me_is_explained(state: State, from: Text, to: Text, at: Int) {
  require state.is_valid()

  spec (start, target) = (state.published.history_of(from), state.published.history_of(to))

  require 0 <= at < target.size and is_past_fork(target, start, at) and not target[at].effect.adds
  require has(start, target[at].effect.change) and not has(target, target[at].effect.change)

  claim if between(state.published, from, to) returns answer {
    any item in answer.removals {
      item.note == target[at].note
        and item.version == target[at].version
        and state.published.notes.row(item.note) is some(note)
        and item.title == note.wording.title
        and item.details == note.wording.details
    }
  }

  if between(state.published, from, to) returns answer {
    has_removal(answer.removals, state.published, start, target, at)
  }
}

// So if the target grew from my version, nothing that I have goes without a word.
pub proof fn an_upgrade_loses_nothing_silently(state: State, from: Text, to: Text, change: Text) {
  require state.is_valid()

  spec (start, target) = (state.published.history_of(from), state.published.history_of(to))

  require start.size <= target.size and target[..start.size] == start
  require has(start, change) and not has(target, change)

  claim if between(state.published, from, to) returns answer {
    answer.removals.any(item => is_about(state, item.note, change))
  }

  entries_follow_marks(state, to)

  // Some note after my version reverses the change, and every such note is listed.
  is_reversed_after(target, start.size, change)
  prove every at in start.size..target.size {
    if target[at].effect.change == change and not target[at].effect.adds {
      if between(state.published, from, to) returns answer {
        answer.removals.any(item => item.note == target[at].note)
      }
    }
  } by {
    if target[at].effect.change == change and not target[at].effect.adds {
      what_is_taken_from_me_is_explained(state, from, to, at)
    }
  }
}

// I'm never told that something was removed if I'll still have it, or if I don't have it now.
pub proof fn no_removal_is_a_false_alarm(state: State, from: Text, to: Text, change: Text) {
  require state.is_valid()
  claim if between(state.published, from, to) returns answer {
    if answer.removals.any(item => is_about(state, item.note, change)) {
      has(state.published.history_of(from), change)
        and not has(state.published.history_of(to), change)
    }
  }

  entries_follow_marks(state, to)
}

proof fn is_reversed_after(history: [Entry], size: Int, change: Text) {
  require 0 <= size <= history.size, has(history[..size], change), not has(history, change)
  claim any at in size..history.size {
    history[at].effect.change == change and not history[at].effect.adds
  }

  decreases history.size

  if size < history.size and history[history.size - 1].effect.change != change {
    is_reversed_after(history[..history.size - 1], size, change)
  }
}

proof fn marks_decide_history(one: State, other: State, version: Text) {
  require one.is_valid(), other.is_valid()
  require have_same_places(one.published.releases, other.published.releases)
  require every id: Text { one.note_row(id)?.mark == other.note_row(id)?.mark }
  claim one.published.history_of(version) == other.published.history_of(version)

  prove every id: Text {
    every hops: Hops {
      if one.first_note(id, hops.count) is not none {
        one.note_row(id)?.effect == other.note_row(id)?.effect
      }
    }
  } by {
    marks_decide_effect(one, other, id, hops.count)
  }

  // Both have the same notes in the same places, and each entry has its note's effect.
  histories_line_up(one.published, other.published, version)
  has_published_notes(one.published, version)
  has_published_notes(other.published, version)  // as it does on the other server
}

proof fn marks_decide_effect(one: State, other: State, id: Text, hops: Int) {
  require one.has_valid_notes(), other.has_valid_notes()
  require every each: Text { one.note_row(each)?.mark == other.note_row(each)?.mark }
  claim if one.first_note(id, hops) is not none {
    one.note_row(id)?.effect == other.note_row(id)?.effect
  }

  decreases max(hops, 0)

  if hops > 0 and one.note_row(id)?.mark.of is some(of) {
    marks_decide_effect(one, other, of, hops - 1)
  }
}

proof fn is_listed_once(
  state: State,
  items: [Item],
  entries: [Entry],
  other: [Entry],
  change: Text,
) {
  require every entry in entries {
    is_about(state, entry.note, change) == (entry.effect.change == change)
  }

  require describes(items, state.published, entries, extras(entries, other))
  claim items.count(item => is_about(state, item.note, change))
    == if has(entries, change) and not has(other, change) { 1 } else { 0 }

  extras_name_once(entries, other, change, entries.size)
  counts_agree(
    items,
    item => is_about(state, item.note, change),
    extras(entries, other),
    at => entries.get(at)?.effect.change == change,
  )
}

// Each entry of a history is about the change that its note's marks lead to, and about no other.
proof fn entries_follow_marks(state: State, version: Text) {
  require state.is_valid()
  claim every entry in state.published.history_of(version) {
    every change: Text {
      is_about(state, entry.note, change) == (entry.effect.change == change)
    }
  }

  has_published_notes(state.published, version)
  prove every id: Text {
    every hops: Hops {
      if state.first_note(id, hops.count) is some(first) {
        state.note_row(id)?.effect.change == first
      }
    }
  } by {
    effect_names_first_note(state, id, hops.count)
  }
}

proof fn effect_names_first_note(state: State, id: Text, hops: Int) {
  require state.is_valid()
  claim if state.first_note(id, hops) is some(first) { state.note_row(id)?.effect.change == first }
  decreases max(hops, 0)

  if hops > 0 and state.note_row(id)?.mark.of is some(of) {
    effect_names_first_note(state, of, hops - 1)
  }
}

proof fn counts_agree<A: Exact, B: Exact>(a: [A], f: fn(A) -> Bool, b: [B], g: fn(B) -> Bool) {
  require a.size == b.size, every i in 0..a.size { f(a[i]) == g(b[i]) }
  claim a.count(f) == b.count(g)
}
