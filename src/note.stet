// What a release note says, and what it does to the product.
import error
import json { Json }
import unicode
import server/store

pub type Title = Text
  where not unicode.trim(it).is_empty() and it.char_count() <= 200, "must have 1 to 200 characters"

pub type Details = Text where it.size <= 8_000, "can have at most 8,000 bytes"
pub type Step = Text where not unicode.trim(it).is_empty(), "can't be blank"

pub type Steps = List<Step>
  where it.size <= 100 and it.sum(step => step.size) <= 8_000,
    "can have at most 100 steps, of 8,000 bytes in all"

// `steps` are what a customer does on receiving the note, and `undo_steps` on going back to be
// without it.
pub data Wording is Json { title: Title, details: Details, steps: Steps, undo_steps: Steps }

pub type Kind = change | reversal | backport
pub Kind is Json

// `of` is the id of the note that this one reverses or copies.
pub data Mark is Json { kind: Kind, of: Text? } where (kind is :change) == (of is none)

// Makes a mark from a request's fields, and fails with 400 unless they go together.
pub fn checked_mark(kind: Kind, of: Text?) -> Mark {
  if (kind is :change) != (of is none) {
    fail error.with_field(
      error.bad_request("is needed by a reversal or a backport, and only by those"),
      "of",
    )
  }

  Mark { kind, of }
}

// Every note either adds one change to a branch, or takes it away. A change is known by the id of
// the note that first described it, however many backports and reversals lie between.
pub data Effect { change: Text, adds: Bool }

// Which lists of steps were left out when a note was last saved as a draft. See inheritance.stet.
pub data LeftOut { steps: Bool = false, undo_steps: Bool = false }

pub data Note {
  author: Text,
  mark: Mark,
  effect: Effect,
  wording: Wording,
  left_out: LeftOut = LeftOut {},  // A row that lacks this counts as having sent both.
}

// The parts of a note that a correction can change.
pub data Reading { mark: Mark, wording: Wording }

pub fn Note.reading(self) -> Reading { Reading { mark: @mark, wording: @wording } }

pub data NoteIndexes { of: store.Index<Text>, author: store.Index<Text> }

pub NoteIndexes is store.Indexes<Text, Note> {
  fn add_keys(edit self, _id: Text, note: Note) {
    if note.mark.of is some(id) { @of.add(id) }
    @author.add(note.author)
  }
}

pub type Notes = store.Table<Text, Note, store.InMemory, NoteIndexes>  // by id

// Returns the effect of the note `id`, given the note that it's `of`. Returns none if it needs such
// a note and has none.
pub fn effect_of(id: Str, kind: Kind, original: Note?) -> Effect? {
  // However it's copied or reversed, a fix is never mistaken for another change.
  claim if kind is not :change { result?.change == original?.effect.change }
  claim if kind is :backport { result?.adds == original?.effect.adds }
  claim if kind is :reversal and original is some(reversed) {
    result?.adds == not reversed.effect.adds
  }

  match kind {
    :change => Effect { change: id, adds: true }
    :backport => (try original).effect
    :reversal => {
      effect = (try original).effect
      Effect { change: effect.change, adds: not effect.adds }
    }
  }
}
