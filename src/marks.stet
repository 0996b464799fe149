// Gives a released note another mark. Every note and entry stores its effect, so that an answer
// needn't follow marks, and those that depend on this one have to change with it.
import error
import ./history { Entry }
import ./note { Effect, Mark, Note, Notes, effect_of }
import ./published { Published, Releases }
import ./state { State }

// A refusal can come after edits, so the caller's change has to be undone.
pub fn change_mark(edit state: State, id: Str, mark: Mark) {
  followers = followers_of(state, id)
  if mark.of is some(of) and followers.has(of) {
    fail error.conflict("following `of` would lead back to the note", code: "circular")
  }

  note = state.published.notes.get(id) else panic("only a released note is corrected")
  effect = effect_of(id, mark.kind, state.original_of(mark)) else panic("`of` is a released note")
  shift = Shift { change: effect.change, flips: effect.adds != note.effect.adds }
  state.published.notes.put(id, Note { ..note, mark })
  shift_notes(edit state.drafts, followers, shift)
  shift_notes(edit state.published.notes, followers, shift)
  shift_entries(edit state.published.releases, followers, shift)
  check_fit(state.published, [note.effect.change, effect.change])
}

// Returns this note, and each one whose marks lead to it, released or draft.
fn followers_of(state: State, id: Str) -> Set<Text> {
  var found = Set<Text>(), waiting: List<Text> = [id]
  while waiting.pop() is some(next) {
    if found.add(next) {
      waiting.append(state.drafts.all_with_key(it => it.of, next).keys())
      waiting.append(state.published.notes.all_with_key(it => it.of, next).keys())
    }
  }

  found
}

// What a new mark does to its note and all that follow it. They're now about `change`, and if it
// `flips`, those that added now reverse, and those that reversed now add.
data Shift { change: Text, flips: Bool }

fn Shift.applied_to(self, effect: Effect) -> Effect {
  Effect { change: @change, adds: effect.adds != @flips }
}

fn shift_notes(edit notes: Notes, ids: Set<Text>, shift: Shift) {
  for id in ids {
    _ = notes.update(id, note => note.effect = shift.applied_to(note.effect))
  }
}

fn shift_entries(edit releases: Releases, ids: Set<Text>, shift: Shift) {
  for name in releases.all().keys() {
    if releases.read(name, release => release.entries.any(entry => ids.has(entry.note))) == true {
      _ = releases.update(name, release => {
        release.entries = release.entries.map(entry => shifted_entry(entry, ids, shift))
      })
    }
  }
}

fn shifted_entry(entry: Entry, ids: Set<Text>, shift: Shift) -> Entry {
  if ids.has(entry.note) {
    Entry { ..entry, effect: shift.applied_to(entry.effect) }
  } else {
    entry
  }
}

// Only the change that the notes left and the one that they joined can have stopped fitting.
fn check_fit(published: Published, changes: [Text]) {
  Entry { version, note, effect } = published.first_misfit(changes) else return

  // A released version's name and a released note's id are public, and safe in a log.
  if effect.adds {
    fail error.conflict(
      error.any_text("version {version} would add a change that its history has, in note {note}"),
      code: "already_present",
    )
  }

  fail error.conflict(
    error.any_text(
      "version {version} would reverse a change that its history lacks, in note {note}"
    ),
    code: "nothing_to_reverse",
  )
}
