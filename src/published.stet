// All that has been released. A customer's answers are made from this alone, so it holds nothing of
// a draft or a plan.
import server/store
import ./history { Entry }
import ./note { Note, Notes }

// `number` counts releases from 0, in the order that they were published.
pub data Release { parent: Text?, number: Size, released_at: Moment, entries: List<Entry> }

pub data ReleaseIndexes { number: store.Index<Int> }

pub ReleaseIndexes is store.Indexes<Text, Release> {
  fn add_keys(edit self, _name: Text, release: Release) { @number.add_unique(release.number) }
}

pub type Published {
  // by name
  pub releases: store.Table<Text, Release, store.InMemory, ReleaseIndexes> = store.Table(),
  pub notes: Notes = store.Table(),
}

pub Published is store.Tables

// A release's history is its parent's, and then its own notes.
pub spec fn Published.lineage(self, release: Release) -> [Entry] {
  decreases release.number

  name = release.parent else return release.entries
  parent = @releases.row(name) else return release.entries
  if parent.number < release.number { @lineage(parent) + release.entries } else { release.entries }
}

// Returns none if no such version has been released.
pub fn Published.history(self, version: Str) -> List<Entry>? {
  claim match @releases.row(version) {
    some(release) => result is some(entries) and entries == @lineage(release)
    none => result is none
  }

  var release = try @releases.get(version), newest_first = List<Entry>()
  spec asked = release
  loop {
    invariant @lineage(asked) == @lineage(release) + newest_first.reversed()

    newest_first.append(release.entries.reversed())
    name = release.parent else return newest_first.reversed()
    parent = @releases.get(name) else panic("a release's parent is released")
    if parent.number >= release.number { panic("a parent is released before its child") }
    release = parent
  }
}

pub fn Published.note_for(self, entry: Entry) -> Note {
  @notes.get(entry.note) else panic("a release's notes are published with it")
}
