// All that has been released. A customer's answers are made from this alone. It has no plan, and
// none of a draft's words. It can have a draft's id, in a released note's mark or as the change in
// an effect, so neither of those is sent to a customer as it's stored.
import server/store
import ./correction_record { Corrections }
import ./history { Entry, apply_if_fits, fits, fits_after_moves, fits_for, has }
import ./note { Note, Notes }

// `number` counts releases from 0, in the order that they were published.
pub data Release { parent: Text?, number: Size, released_at: Moment, entries: List<Entry> }

pub data ReleaseIndexes { number: store.Index<Int> }

pub ReleaseIndexes is store.Indexes<Text, Release> {
  fn add_keys(edit self, _name: Text, release: Release) { @number.add_unique(release.number) }
}

pub type Releases = store.Table<Text, Release, store.InMemory, ReleaseIndexes>  // by name

pub type Published {
  pub releases: Releases = store.Table(),
  pub notes: Notes = store.Table(),
  pub corrections: Corrections = store.Table(),
}

pub Published is store.Tables

// A release's history is its parent's, and then its own notes.
pub spec fn Published.lineage(self, release: Release) -> [Entry] {
  decreases release.number

  name = release.parent else return release.entries
  parent = @releases.row(name) else return release.entries
  if parent.number < release.number { @lineage(parent) + release.entries } else { release.entries }
}

// Whether these differ in nothing but their notes' effects, which a correction can change.
pub fn Release.has_same_place(self, other: Release) -> Bool {
  @parent == other.parent
    and @number == other.number
    and @released_at == other.released_at
    and @entries.size == other.entries.size
    and every at, entry in @entries {
      entry.note == other.entries[at].note and entry.version == other.entries[at].version
    }
}

// What's true of all the releases. `State.is_valid` includes it, so every route keeps it true.
pub spec fn Published.is_valid(self) -> Bool {
  @is_one_tree() and @has_entries_notes() and @has_fitting_notes()
}

// Each release has its own number. The first has no parent, and every other has an earlier one.
pub spec fn Published.is_one_tree(self) -> Bool {
  every name: Text {
    if @releases.row(name) is some(release) {
      has_place = match release.parent {
        none => release.number == 0
        some(parent) => @releases.row(parent) is some(earlier) and earlier.number < release.number
      }

      has_place and release.number < @releases.count_in(:all) and every other: Text {
        other == name or @releases.row(other)?.number != release.number
      }
    }
  }
}

// Each entry names its own release, and has the effect of a note that's published.
pub spec fn Published.has_entries_notes(self) -> Bool {
  every name: Text {
    if @releases.row(name) is some(release) {
      every entry in release.entries {
        entry.version == name and @notes.row(entry.note)?.effect == entry.effect
      }
    }
  }
}

// No note adds a change that its branch has, or reverses one that it lacks.
pub spec fn Published.has_fitting_notes(self) -> Bool {
  every name: Text {
    if @releases.row(name) is some(release) { fits(@history_of(release.parent), release.entries) }
  }
}

// The same, of just the notes that are about one of `changes`.
pub spec fn Published.has_fitting_notes_for(self, changes: [Text]) -> Bool {
  every name: Text {
    if @releases.row(name) is some(release) {
      fits_for(@history_of(release.parent), release.entries, changes)
    }
  }
}

// The history of this version, which is empty if there's no such release.
pub spec fn Published.history_of(self, version: Text?) -> [Entry] {
  name = version else return []
  release = @releases.row(name) else return []
  @lineage(release)
}

// Whether every release and note of `earlier` is still here, unchanged.
pub spec fn Published.extends(self, earlier: Published) -> Bool {
  every key: Text {
    (earlier.releases.row(key) is none or @releases.row(key) == earlier.releases.row(key))
      and (earlier.notes.row(key) is none or @notes.row(key) == earlier.notes.row(key))
  }
}

// Releasing more leaves a version's history as it was.
pub proof fn history_is_kept(earlier: Published, later: Published, version: Text) {
  require earlier.is_one_tree(), later.extends(earlier)
  claim if earlier.releases.row(version) is not none {
    later.history_of(version) == earlier.history_of(version)
  }

  decreases earlier.releases.row(version)?.number else 0

  if earlier.releases.row(version)?.parent is some(parent) {
    history_is_kept(earlier, later, parent)
  }
}

// Whether both have the same releases, with the same parents and lists of notes.
pub spec fn have_same_places(one: Releases, other: Releases) -> Bool {
  one.count_in(:all) == other.count_in(:all) and every name: Text {
    match one.row(name) {
      some(release) => other.row(name) is some(twin) and release.has_same_place(twin)
      none => other.row(name) is none
    }
  }
}

// Then a version's history has the same notes in both.
pub proof fn histories_line_up(one: Published, other: Published, version: Text) {
  require have_same_places(one.releases, other.releases), one.is_one_tree()

  spec (history, twin) = (one.history_of(version), other.history_of(version))
  claim history.size == twin.size and every at in 0..history.size {
    history[at].note == twin[at].note and history[at].version == twin[at].version
  }

  decreases one.releases.row(version)?.number else 0

  if one.releases.row(version)?.parent is some(parent) { histories_line_up(one, other, parent) }
}

// If a correction only moves notes among some changes, those are all that need to be checked.
pub proof fn stays_valid(earlier: Published, later: Published, changes: [Text]) {
  require earlier.is_valid(), have_same_places(earlier.releases, later.releases)
  require later.has_entries_notes(), later.has_fitting_notes_for(changes)
  require moves_only_among(earlier.notes, later.notes, changes)
  claim later.is_valid()

  prove later.is_one_tree()
  prove every name: Text {
    if later.releases.row(name) is some(release) {
      fits(later.history_of(release.parent), release.entries)
    }
  } by {
    still_fits(earlier, later, changes, name)
  }
}

// Whether each note keeps its effect, or was about one of `changes` and still is.
spec fn moves_only_among(earlier: Notes, later: Notes, changes: [Text]) -> Bool {
  every id: Text {
    if earlier.row(id) is some(was) and later.row(id) is some(note) {
      note.effect == was.effect
        or (changes.has(was.effect.change) and changes.has(note.effect.change))
    }
  }
}

proof fn still_fits(earlier: Published, later: Published, changes: [Text], name: Text) {
  require earlier.is_valid(), have_same_places(earlier.releases, later.releases)
  require later.is_one_tree(), later.has_entries_notes(), later.has_fitting_notes_for(changes)
  require moves_only_among(earlier.notes, later.notes, changes)
  claim if later.releases.row(name) is some(release) {
    fits(later.history_of(release.parent), release.entries)
  }

  if earlier.releases.row(name) is some(was) and later.releases.row(name) is some(release) {
    if release.parent is some(parent) {
      histories_line_up(earlier, later, parent)
      has_published_notes(earlier, parent)
      has_published_notes(later, parent)
    }

    fits_after_moves(
      earlier.history_of(was.parent),
      was.entries,
      later.history_of(release.parent),
      release.entries,
      changes,
    )
  }
}

// Returns none if no such version has been released.
pub fn Published.history(self, version: Str) -> List<Entry>? {
  claim match @releases.row(version) {
    some(release) => result is some(entries) and entries == @lineage(release)
    none => result is none
  }

  var release = try @releases.get(version), newest_first = List<Entry>()
  spec asked = release
  loop {
    invariant @lineage(asked) == @lineage(release) + newest_first.reversed()

    newest_first.append(release.entries.reversed())
    name = release.parent else return newest_first.reversed()
    parent = @releases.get(name) else panic("a release's parent is released")
    if parent.number >= release.number { panic("a parent is released before its child") }
    release = parent
  }
}

pub fn Published.note_for(self, entry: Entry) -> Note {
  @notes.get(entry.note) else panic("a release's notes are published with it")
}

// Returns the entries, from every branch, that add or reverse this change, in the order that they
// were published.
pub fn Published.entries_about(self, change: Str) -> List<Entry> {
  var found = List<Entry>()
  for row in @releases.all_by(it => it.number) {
    found.append(
      row.read(release => release.entries.filter(entry => entry.effect.change == change))
    )
  }

  found
}

// Returns the first entry, in the order of publishing, that adds one of these changes where its
// history has it, or reverses one where it doesn't. This reads each release once, where checking
// each against its own history would take time that grows with the square of a branch's length.
pub fn Published.first_released_misfit(self, changes: [Text]) -> Entry? {
  claim if @is_one_tree() { (result is none) == @has_fitting_notes_for(changes) }

  var present_in = Map<Text, Set<Text>>()  // which of `changes` each version has
  names = @releases.all_by(it => it.number).keys()
  for done, name in names {
    invariant every earlier in names[..done] { present_in.has(earlier) }
    invariant if @is_one_tree() {
      every version, present in present_in {
        @releases.row(version) is some(release)
          and fits_for(@history_of(release.parent), release.entries, changes)
          and every change in changes { present.has(change) == has(@history_of(version), change) }
      }
    }

    release = @releases.get(name) else panic("the index has only releases' names")
    var present = match release.parent {
      none => Set<Text>()
      some(parent) => present_in.get(parent) else panic("a parent is released before its child")
    }

    spec parent_history = @history_of(release.parent)
    for at, entry in release.entries {
      invariant if @is_one_tree() {
        fits_for(parent_history, release.entries[..at], changes) and every change in changes {
          present.has(change) == has(parent_history + release.entries[..at], change)
        }
      }

      if not changes.has(entry.effect.change) { continue }
      if not apply_if_fits(edit present, entry.effect) { return entry }
    }

    present_in[name] = present
  }

  none
}

// Every note in a version's history is published, with the effect that its entry gives.
pub proof fn has_published_notes(published: Published, version: Text) {
  require published.is_one_tree(), published.has_entries_notes()
  claim every entry in published.history_of(version) {
    published.notes.row(entry.note)?.effect == entry.effect
  }

  decreases published.releases.row(version)?.number else 0

  if published.releases.row(version)?.parent is some(parent) {
    has_published_notes(published, parent)
  }
}
