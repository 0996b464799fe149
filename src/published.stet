// All that has been released. A customer's answers are made from this alone, so it holds nothing of
// a draft or a plan.
import server/store
import ./history { Entry }
import ./note { Note, Notes }

// `number` counts releases from 0, in the order that they were published.
pub data Release { parent: Text?, number: Size, released_at: Moment, entries: List<Entry> }

pub data ReleaseIndexes { number: store.Index<Int> }

pub ReleaseIndexes is store.Indexes<Text, Release> {
  fn add_keys(edit self, _name: Text, release: Release) { @number.add_unique(release.number) }
}

pub type Published {
  // by name
  pub releases: store.Table<Text, Release, store.InMemory, ReleaseIndexes> = store.Table(),
  pub notes: Notes = store.Table(),
}

pub Published is store.Tables

// Returns none if no such version has been released.
pub fn Published.history(self, version: Str) -> List<Entry>? {
  var newest_first: List<Release> = [try @releases.get(version)]
  while newest_first.last()?.parent is some(parent) {
    newest_first.push(@releases.get(parent) else panic("a release's parent is released"))
  }

  var entries = List<Entry>()
  while newest_first.pop() is some(release) { entries.append(take release.entries) }
  entries
}

pub fn Published.note_for(self, entry: Entry) -> Note {
  @notes.get(entry.note) else panic("a release's notes are published with it")
}
