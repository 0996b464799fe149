// What a customer is told about moving from one released version to another.
import error
import json { Json }
import ./history { Entry, extras, is_removal, removals }
import ./published { Published }
import ./upgrade { to_apply, to_undo }

// `note` is the id of the note that speaks for a change or removes it, and `version` is where that
// was published.
pub data Item { note: Text, version: Text, title: Text, details: Text }

pub type Action = undo | apply

// One thing to do, and the note that it comes from.
pub data Step { instruction: Text, action: Action, note: Text, version: Text }

pub data Summary {
  from: Text,
  to: Text,
  gained: List<Item>,
  lost: List<Item>,
  removals: List<Item>,
  steps: List<Step>,
}

pub Summary is Json

pub fn between(published: Published, from: Str, to: Str) -> Summary {
  // Any two released versions get exactly the answer that `is_summary_of` describes. What that
  // means for a customer is stated and proved in promises.stet.
  claim succeeds
    == (published.releases.row(from) is not none and published.releases.row(to) is not none)
  claim if succeeds {
    result.from == from
      and result.to == to
      and is_summary_of(result, published, published.history_of(from), published.history_of(to))
  }

  // Those two only panic if a stored release lacks its parent or a note.
  claim never panics except [Published.history, Published.note_for]

  start = published.history(from) else fail not_released("from")
  target = published.history(to) else fail not_released("to")
  (gained, lost) = (history.find_extras(target, start), history.find_extras(start, target))
  Summary {
    from,
    to,
    gained: items_at(published, target, gained),
    lost: items_at(published, start, lost),
    removals: items_at(published, target, history.find_removals(lost, start, target)),
    steps: steps_between(published, start, target),
  }
}

fn not_released(field: Str) -> error.Error {
  error.with_field(error.not_found("isn't a released version"), field)
}

fn items_at(published: Published, entries: [Entry], positions: [Size]) -> List<Item> {
  claim describes(result, published, entries, positions)

  positions.map(at => {
    Entry { note, version, .. } = entries[at]
    wording = published.note_for(entries[at]).wording
    Item { note, version, title: wording.title, details: wording.details }
  })
}

fn steps_between(published: Published, start: [Entry], target: [Entry]) -> List<Step> {
  claim result == upgrade_steps(published, start, target)

  chosen = upgrade.choose_notes(start, target)
  steps_of(published, start, chosen.undone, :undo)
    + steps_of(published, target, chosen.applied, :apply)
}

fn steps_of(
  published: Published,
  entries: [Entry],
  positions: [Size],
  action: Action,
) -> List<Step> {
  claim result == written_steps(published, entries, positions, action)

  var steps = List<Step>()
  for done, at in positions {
    invariant steps == written_steps(published, entries, positions[..done], action)

    Entry { note, version, .. } = entries[at]
    wording = published.note_for(entries[at]).wording
    instructions = match action {
      :undo => wording.undo_steps
      :apply => wording.steps
    }

    spec earlier = steps
    for i, instruction in instructions {
      invariant steps == earlier + steps_in(published, entries[at], action)[..i]

      steps.push(Step { instruction, action, note, version })
    }
  }

  steps
}

// ## The exact answer

// Whether this is the whole answer for a customer who moves between these two histories.
pub spec fn is_summary_of(
  summary: Summary,
  published: Published,
  start: [Entry],
  target: [Entry],
) -> Bool {
  describes(summary.gained, published, target, extras(target, start))
    and describes(summary.lost, published, start, extras(start, target))
    and describes(summary.removals, published, target, removals(start, target))
    and summary.steps == upgrade_steps(published, start, target)
}

// Whether there's one item for each of these positions, in order, with the words of its note.
pub spec fn describes(
  items: [Item],
  published: Published,
  entries: [Entry],
  positions: [Int],
) -> Bool {
  items.size == positions.size and every i, item in items {
    entries.get(positions[i]) is some(entry)
      and published.notes.row(entry.note) is some(note)
      and item.note == entry.note
      and item.version == entry.version
      and item.title == note.wording.title
      and item.details == note.wording.details
  }
}

// The customer backs out of their own branch, and only then goes up the target's.
spec fn upgrade_steps(published: Published, start: [Entry], target: [Entry]) -> [Step] {
  written_steps(published, start, to_undo(start, target), :undo)
    + written_steps(published, target, to_apply(start, target), :apply)
}

spec fn written_steps(
  published: Published,
  entries: [Entry],
  positions: [Int],
  action: Action,
) -> [Step] {
  positions.flat_map(at => if entries.get(at) is some(entry) {
    steps_in(published, entry, action)
  } else {
    []
  })
}

// All of one note's steps or undo steps, in the order that they were written.
spec fn steps_in(published: Published, entry: Entry, action: Action) -> [Step] {
  wording = published.notes.row(entry.note)?.wording else return []
  instructions = if action is :undo { wording.undo_steps } else { wording.steps }
  instructions.map(instruction => Step {
    instruction,
    action,
    note: entry.note,
    version: entry.version,
  })
}

// ## Lemmas

// No removal is left out of a list that describes them.
pub proof fn has_removal(
  items: [Item],
  published: Published,
  start: [Entry],
  target: [Entry],
  at: Int,
) {
  require describes(items, published, target, removals(start, target))
  require is_removal(start, target, at)
  claim any item in items {
    item.note == target[at].note
      and item.version == target[at].version
      and published.notes.row(item.note) is some(note)
      and item.title == note.wording.title
      and item.details == note.wording.details
  }

  prove removals(start, target).has(at)
}

// Each step is from a note that's undone or applied.
pub proof fn steps_are_of_chosen_notes(
  summary: Summary,
  published: Published,
  start: [Entry],
  target: [Entry],
) {
  require is_summary_of(summary, published, start, target)
  claim every step in summary.steps {
    to_undo(start, target).any(at => start.get(at)?.note == step.note)
      or to_apply(start, target).any(at => target.get(at)?.note == step.note)
  }
}

// Whether the notes of these entries are worded alike in both.
pub spec fn have_same_words(one: Published, other: Published, entries: [Entry]) -> Bool {
  every entry in entries {
    one.notes.row(entry.note)?.wording == other.notes.row(entry.note)?.wording
  }
}

// `is_summary_of` allows just one answer. A field that it doesn't describe would break this.
pub proof fn is_only_summary(
  a: Summary,
  b: Summary,
  one: Published,
  other: Published,
  start: [Entry],
  target: [Entry],
) {
  require is_summary_of(a, one, start, target), is_summary_of(b, other, start, target)
  require have_same_words(one, other, start), have_same_words(one, other, target)
  claim a.gained == b.gained
    and a.lost == b.lost
    and a.removals == b.removals
    and a.steps == b.steps

  has_same_steps(one, other, start, to_undo(start, target), :undo)
  has_same_steps(one, other, target, to_apply(start, target), :apply)
}

proof fn has_same_steps(
  one: Published,
  other: Published,
  entries: [Entry],
  positions: [Int],
  action: Action,
) {
  require have_same_words(one, other, entries)
  claim written_steps(one, entries, positions, action)
    == written_steps(other, entries, positions, action)
}
