// A version's name, and what it's made of.
import error
import json { Json }
import server/store

const name_characters =
  ascii_set_where(c => c is 'a'..='z' | 'A'..='Z' | '0'..='9' | '.' | '-' | '_' | '+')

// A name says nothing about order, which comes only from each version's parent.
pub type VersionName = Text
  where 1 <= it.size <= 100 and it.skip(0, name_characters) == it.size,
    "must be 1 to 100 letters, digits and . - _ +"

// Makes a name from a request's path, and fails with 400 if it isn't one. A `where` can't share its
// message with code, so plans.tests checks that these two agree.
pub fn checked_name(text: Str) -> VersionName {
  error.check_field("version", VersionName.of(text), "must be 1 to 100 letters, digits and . - _ +")
}

// A version is released by one request, and other writes wait for it. This many of the largest
// notes fit well within that request's limits on time and memory.
pub type NoteIds = List<Text> where it.size <= 1_000, "can have at most 1,000 notes"

// A version is its parent with these notes applied, in order. The first version has no parent.
pub data Version { parent: VersionName?, notes: NoteIds }
pub Version is Json

pub data VersionIndexes { note: store.Index<Text> }

pub VersionIndexes is store.Indexes<Text, Version> {
  fn add_keys(edit self, _name: Text, version: Version) {
    claim every id: Text {
      @note.has(id) == ((old @note).has(id) or version.notes.has(id))
    }

    for id in version.notes { @note.add_unique(id) }
  }
}
