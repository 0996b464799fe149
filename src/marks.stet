// Gives a released note another mark. Every note and entry stores its effect, so that an answer
// needn't follow marks, and those that depend on this one have to change with it.
import error
import ./following { closes_no_circle, followers_of, share_one_change }
import ./history { Entry }
import ./note { Effect, Mark, Note, Notes, effect_of }
import ./published { Published, Release, Releases, have_same_places, stays_valid }
import ./state { State }

// A refusal can come after edits, so the caller's change has to be undone.
pub fn change_mark(edit state: State, id: Str, mark: Mark) {
  claim if succeeds and (old state).is_valid() { state.is_valid() }
  claim if succeeds { has_only_remarked(old state, state, id, mark) }

  spec earlier = state
  followers = followers_of(state, id)
  if mark.of is some(of) and followers.has(of) {
    fail error.conflict("following `of` would lead back to the note", code: "circular")
  }

  note = state.published.notes.get(id) else panic("only a released note is corrected")
  effect = effect_of(id, mark.kind, state.original_of(mark)) else panic("`of` is a released note")
  shift = Shift { change: effect.change, flips: effect.adds != note.effect.adds }
  changes: List<Text> = [note.effect.change, effect.change]
  state.published.notes.put(id, Note { ..note, mark })
  shift_notes(edit state.drafts, followers, shift)
  shift_notes(edit state.published.notes, followers, shift)
  shift_entries(edit state.published.releases, followers, shift)
  check_releases_still_fit(state.published, changes)

  prove has_only_remarked(earlier, state, id, mark)
  prove if earlier.is_valid() { state.has_valid_notes() }
  prove if earlier.is_valid() { state.has_no_circle() } by {
    closes_no_circle(earlier, state, id, followers)
  }

  prove if earlier.is_valid() {
    every follower in followers { earlier.note_row(follower)?.effect.change == changes[0] }
  } by {
    share_one_change(earlier, id, followers)
  }

  prove if earlier.is_valid() { state.published.is_valid() } by {
    stays_valid(earlier.published, state.published, changes)
  }
}

// Whether this published note has that mark, and nothing else differs except for effects.
pub spec fn has_only_remarked(earlier: State, later: State, id: Text, mark: Mark) -> Bool {
  identical(later.plans, earlier.plans)
    and identical(later.published.corrections, earlier.published.corrections)
    and have_same_places(earlier.published.releases, later.published.releases)
    and every key: Text {
      (draft, was_draft) = (later.drafts.row(key), earlier.drafts.row(key))
      (note, was) = (later.published.notes.row(key), earlier.published.notes.row(key))
      draft?.author == was_draft?.author
        and draft?.wording == was_draft?.wording
        and draft?.left_out == was_draft?.left_out
        and draft?.mark == was_draft?.mark
        and note?.author == was?.author
        and note?.wording == was?.wording
        and note?.left_out == was?.left_out
        and note?.mark == if key == id { some(mark) } else { was?.mark }
    }
}

// What a new mark does to its note and all that follow it. They're now about `change`, and if it
// `flips`, those that added now reverse, and those that reversed now add.
data Shift { change: Text, flips: Bool }

fn Shift.applied_to(self, effect: Effect) -> Effect {
  Effect { change: @change, adds: effect.adds != @flips }
}

fn shift_notes(edit notes: Notes, ids: Set<Text>, shift: Shift) {
  claim every id: Text {
    notes.row(id) == (old notes).row(id).map(note => {
      if ids.has(id) { Note { ..note, effect: shift.applied_to(note.effect) } } else { note }
    })
  }

  for id in ids {
    _ = notes.update(id, note => note.effect = shift.applied_to(note.effect))
  }
}

fn shift_entries(edit releases: Releases, ids: Set<Text>, shift: Shift) {
  claim have_same_places(old releases, releases)
  claim every name: Text {
    is_shifted((old releases).row(name), releases.row(name), ids, shift)
  }

  names = releases.all().keys()
  for done, name in names {
    invariant have_same_places(old releases, releases)
    invariant every other: Text {
      if names[..done].has(other) {
        is_shifted((old releases).row(other), releases.row(other), ids, shift)
      } else {
        releases.row(other) == (old releases).row(other)
      }
    }

    if releases.read(name, release => release.entries.any(entry => ids.has(entry.note))) == true {
      _ = releases.update(name, release => {
        release.entries = release.entries.map(entry => shifted_entry(entry, ids, shift))
      })
    }
  }
}

spec fn is_shifted(earlier: Release?, later: Release?, ids: Set<Text>, shift: Shift) -> Bool {
  was = earlier else return later is none
  later is some(release) and every at, entry in was.entries {
    release.entries.get(at) == shifted_entry(entry, ids, shift)
  }
}

fn shifted_entry(entry: Entry, ids: Set<Text>, shift: Shift) -> Entry {
  if ids.has(entry.note) {
    Entry { ..entry, effect: shift.applied_to(entry.effect) }
  } else {
    entry
  }
}

// Only the change that the notes left and the one that they joined can have stopped fitting.
fn check_releases_still_fit(published: Published, changes: [Text]) {
  claim if published.is_one_tree() { succeeds == published.has_fitting_notes_for(changes) }

  Entry { version, note, effect } = published.first_released_misfit(changes) else return

  // A released version's name and a released note's id are public, and safe in a log.
  if effect.adds {
    fail error.conflict(
      error.any_text("version {version} would add a change that its history has, in note {note}"),
      code: "already_present",
    )
  }

  fail error.conflict(
    error.any_text(
      "version {version} would reverse a change that its history lacks, in note {note}"
    ),
    code: "nothing_to_reverse",
  )
}
