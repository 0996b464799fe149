// What customers are promised. Each `pub proof fn` here is one promise, and a rule's number is from
// NOTES.md. A promise is in its own terms, and not those of the exact specs in summary.stet and
// upgrade.stet, so that a mistake in one of those would show. Nothing calls this code.
//
// Those that take a State go from the developers' marks through to the answer. They start from
// valid data, which `State.rules` proves that the server always has.
part promise_lemmas

import ./history {
  Entry, extras, extras_name_once, find_extras, has, has_a_speaker, has_first_and_last,
  has_what_is_in_force, is_in_force, is_past_fork, is_speaker, mentions,
}
import ./note { Effect }
import ./privacy { answer_has_no_other_source }
import ./published { has_published_notes, have_same_places, histories_line_up }
import ./state { Hops, State }
import ./summary { Item, between, describes, has_removal, steps_are_of_chosen_notes }
import ./upgrade {
  ChosenNotes, choose_notes, is_applied, is_reversal_on_branch, is_undone, to_apply, to_undo,
}

// Whether following this note's marks, through any backports and reversals, leads to `change`.
spec fn is_about(state: State, id: Text, change: Text) -> Bool {
  any hops: Hops { state.first_note(id, hops.count) == change }
}

// ## The answer

// Rule 1. If a note gave me a fix that I still have, nothing that I gain is that fix or a copy of
// it.
pub proof fn a_fix_that_i_have_is_never_new(
  state: State,
  from: Text,
  to: Text,
  mine: Int,
  fix: Text,
) {
  require state.is_valid()

  spec start = state.published.history_of(from)

  require is_in_force(start, mine) and is_about(state, start[mine].note, fix)

  claim if between(state.published, from, to) returns answer {
    every item in answer.gained { not is_about(state, item.note, fix) }
  }

  // In both histories, the marks say what the effects do.
  entries_follow_marks(state, from)
  entries_follow_marks(state, to)
  has_what_is_in_force(start, mine)
}

// Rule 2. A change that neither version has, as when it was made and reversed between them, is in
// no item or step. Nor is one that both have.
pub proof fn what_doesnt_differ_appears_nowhere(state: State, from: Text, to: Text, change: Text) {
  require state.is_valid()
  require has(state.published.history_of(from), change)
    == has(state.published.history_of(to), change)
  claim if between(state.published, from, to) returns answer {
    answer.gained.all(item => not is_about(state, item.note, change))
      and answer.lost.all(item => not is_about(state, item.note, change))
      and answer.removals.all(item => not is_about(state, item.note, change))
      and answer.steps.all(step => not is_about(state, step.note, change))
  }

  // In both histories, the marks say what the effects do.
  entries_follow_marks(state, from)
  entries_follow_marks(state, to)
  spec (start, target) = (state.published.history_of(from), state.published.history_of(to))
  if between(state.published, from, to) returns answer {
    lists_only_what_differs(state, answer.gained, target, start, change)
    lists_only_what_differs(state, answer.lost, start, target, change)
    steps_are_of_chosen_notes(answer, state.published, start, target)
    chooses_only_differences(start, target)
  }
}

// Rule 1. A change that only the target has is gained once, and one that only the start has is lost
// once.
pub proof fn what_differs_is_listed_once(state: State, from: Text, to: Text, change: Text) {
  require state.is_valid()

  spec had = has(state.published.history_of(from), change)
  spec will_have = has(state.published.history_of(to), change)
  claim if between(state.published, from, to) returns answer {
    answer.gained.count(item => is_about(state, item.note, change))
        == (if will_have and not had { 1 } else { 0 })
      and answer.lost.count(item => is_about(state, item.note, change))
        == (if had and not will_have { 1 } else { 0 })
  }

  // In both histories, the marks say what the effects do.
  entries_follow_marks(state, from)
  entries_follow_marks(state, to)
  spec (start, target) = (state.published.history_of(from), state.published.history_of(to))
  if between(state.published, from, to) returns answer {
    is_listed_once(state, answer.gained, target, start, change)
    is_listed_once(state, answer.lost, start, target, change)
  }
}

// Rule 7. An answer depends on how the notes now read, and not on how they came to. So a server
// that was corrected answers like one where each note was published that way.
pub proof fn only_how_notes_now_read_matters(one: State, other: State, from: Text, to: Text) {
  require one.is_valid(), other.is_valid()
  require have_same_places(one.published.releases, other.published.releases)
  require every id: Text {
    one.note_row(id)?.mark == other.note_row(id)?.mark
      and one.published.notes.row(id)?.wording == other.published.notes.row(id)?.wording
  }

  claim if between(one.published, from, to) returns answer {
    if between(other.published, from, to) returns again { again == answer }
  }

  // The same marks give the same effects, so both histories are alike on the two servers.
  marks_decide_history(one, other, from)
  marks_decide_history(one, other, to)
  answer_has_no_other_source(one.published, other.published, from, to)
}

// Rule 6. If I lose a change, each note on my way up that reverses it is in my answer, with its
// own words and its version.
pub proof fn what_is_taken_from_me_is_explained(state: State, from: Text, to: Text, at: Int) {
  require state.is_valid()

  spec (start, target) = (state.published.history_of(from), state.published.history_of(to))

  require 0 <= at < target.size and is_past_fork(target, start, at) and not target[at].effect.adds
  require has(start, target[at].effect.change) and not has(target, target[at].effect.change)

  claim if between(state.published, from, to) returns answer {
    any item in answer.removals {
      item.note == target[at].note
        and item.version == target[at].version
        and state.published.notes.row(item.note) is some(note)
        and item.title == note.wording.title
        and item.details == note.wording.details
    }
  }

  if between(state.published, from, to) returns answer {
    has_removal(answer.removals, state.published, start, target, at)
  }
}

// So if the target grew from my version, nothing that I have goes without a word.
pub proof fn an_upgrade_loses_nothing_silently(state: State, from: Text, to: Text, change: Text) {
  require state.is_valid()

  spec (start, target) = (state.published.history_of(from), state.published.history_of(to))

  require start.size <= target.size and target[..start.size] == start
  require has(start, change) and not has(target, change)

  claim if between(state.published, from, to) returns answer {
    answer.removals.any(item => is_about(state, item.note, change))
  }

  entries_follow_marks(state, to)

  // Some note after my version reverses the change, and every such note is listed.
  is_reversed_after(target, start.size, change)
  prove every at in start.size..target.size {
    if target[at].effect.change == change and not target[at].effect.adds {
      if between(state.published, from, to) returns answer {
        answer.removals.any(item => item.note == target[at].note)
      }
    }
  } by {
    if target[at].effect.change == change and not target[at].effect.adds {
      what_is_taken_from_me_is_explained(state, from, to, at)
    }
  }
}

// I'm never told that something was removed if I'll still have it, or if I don't have it now.
pub proof fn no_removal_is_a_false_alarm(state: State, from: Text, to: Text, change: Text) {
  require state.is_valid()
  claim if between(state.published, from, to) returns answer {
    if answer.removals.any(item => is_about(state, item.note, change)) {
      has(state.published.history_of(from), change)
        and not has(state.published.history_of(to), change)
    }
  }

  entries_follow_marks(state, to)
}

// ## The notes that an answer is made from
// These hold of any two histories. `summary.between` claims that it gives just these notes' words.

// Rule 1. Each change that differs takes its steps from one note, and no other change has any.
pub proof fn what_differs_is_dealt_with_once(
  start: List<Entry>,
  target: List<Entry>,
  change: Text,
) {
  claim if choose_notes(start, target) returns chosen {
    mentions(start, chosen.undone, change) + mentions(target, chosen.applied, change)
      == if has(start, change) != has(target, change) { 1 } else { 0 }
  }

  chooses_once(start, target, change)
}

// Nobody is told to install what they're losing, or to remove what they're gaining.
pub proof fn steps_lead_to_the_target(start: List<Entry>, target: List<Entry>) {
  claim if choose_notes(start, target) returns chosen {
    chosen.undone.all(at => start[at].effect.adds != has(target, start[at].effect.change))
      and chosen.applied.all(at => target[at].effect.adds == has(target, target[at].effect.change))
  }
}

// Rule 3. If I skip a change, its reversal and its return, it's listed by the note that introduced
// it, and I'm told to install it. Nor is it left installed when I go back, unless the target's
// branch has a reversal to deal with it.
pub proof fn what_came_back_is_told_as_new(older: List<Entry>, newer: List<Entry>, at: Int) {
  require introduces(newer, older, at)
  claim if find_extras(newer, older) returns listed { listed.has(at) }
  claim if choose_notes(older, newer) returns chosen { chosen.applied.has(at) }
  claim if choose_notes(newer, older) returns chosen {
    chosen.undone.has(at) or mentions(older, chosen.applied, newer[at].effect.change) == 1
  }

  prove is_speaker(newer, older, at)
  prove extras(newer, older).has(at)
  prove is_applied(older, newer, at)

  prove every other in 0..newer.size {
    if is_undone(newer, older, other) and newer[other].effect.change == newer[at].effect.change {
      other == at
    }
  }

  chooses_once(newer, older, newer[at].effect.change)
}

// Whether someone on `other` lacks a change that `history` has, and this is the first that its
// branch says of that change, by adding it. Whatever the branch did with it later, they need this.
spec fn introduces(history: [Entry], other: [Entry], at: Int) -> Bool {
  Effect { change, adds } = history.get(at)?.effect else return false
  adds
    and has(history, change)
    and not has(other, change)
    and is_past_fork(history, other, at)
    and every earlier in 0..at {
      history[earlier].effect.change != change or not is_past_fork(history, other, earlier)
    }
}

// Rule 3. If I have a change, and skip its reversal and its return, neither of those gives me a
// step. Nor do they on the way back to a version that has it.
pub proof fn what_was_only_away_has_no_step(start: List<Entry>, target: List<Entry>) {
  claim if choose_notes(start, target) returns chosen {
    every at in chosen.applied {
      if has(start, target[at].effect.change) { reverses_for_good(target, at) }
    }
  }

  claim if choose_notes(start, target) returns chosen {
    every at in chosen.undone {
      if has(target, start[at].effect.change) { reverses_for_good(start, at) }
    }
  }

  prove every at in 0..target.size {
    if is_applied(start, target, at) and has(start, target[at].effect.change) {
      reverses_for_good(target, at)
    }
  } by {
    // A return after the last reversal would need yet another reversal.
    is_reversed_again(target, target[at].effect.change)
  }

  prove every at in 0..start.size {
    if is_undone(start, target, at) and has(target, start[at].effect.change) {
      reverses_for_good(start, at)
    }
  } by {
    // The same holds on the way back.
    is_reversed_again(start, start[at].effect.change)
  }
}

// Whether this note reverses a change, and no later one brings it back.
spec fn reverses_for_good(history: [Entry], at: Int) -> Bool {
  opaque
  Effect { change, adds } = history.get(at)?.effect else return false
  not adds and every later in at + 1..history.size {
    history[later].effect != Effect { change, adds: true }
  }
}

// Rule 4. I back out of my own branch, newest first, and go up the target's, oldest first. Nothing
// that both versions share gives me a step.
pub proof fn steps_are_in_order(start: List<Entry>, target: List<Entry>) {
  claim if choose_notes(start, target) returns chosen {
    ChosenNotes { undone, applied } = chosen
    (undone + applied).all(at => is_past_fork(start, target, at))
      and every i in 1..undone.size { undone[i - 1] > undone[i] }
      and every i in 1..applied.size { applied[i - 1] < applied[i] }
  }

  chooses_only_differences(start, target)
}

// What I gain and what I lose are each listed oldest first.
pub proof fn items_are_in_order(history: List<Entry>, other: List<Entry>) {
  claim if find_extras(history, other) returns listed {
    every i in 1..listed.size { listed[i - 1] < listed[i] }
  }
}
