// The public record of how a released note was corrected.
import format
import json { Json }
import unicode
import server/store
import ./note { Kind, Notes, Reading, Wording }

// Why a note was corrected.
pub type Reason = Text
  where not unicode.trim(it).is_empty() and it.char_count() <= 200, "must have 1 to 200 characters"

// `version` is where the note was published.
pub data Correction {
  note: Text,
  version: Text,
  reason: Reason,
  corrected_at: Moment,
  before: Reading,
  after: Reading,
}

pub type Corrections = store.Table<Int, Correction>  // by number, from 1

pub data PublicReading { kind: Kind, of: Text?, wording: format.Flat<Wording> }

pub data PublicCorrection is Json {
  number: Int,
  note: Text,
  version: Text,
  reason: Text,
  corrected_at: Moment,
  before: PublicReading,
  after: PublicReading,
}

pub fn Correction.to_public(self, number: Int, released: Notes) -> PublicCorrection {
  claim result.number == number and result.note == @note and result.version == @version
  claim result.reason == @reason and result.corrected_at == @corrected_at
  claim shows(result.before, @before, released) and shows(result.after, @after, released)

  PublicCorrection {
    number,
    note: @note,
    version: @version,
    reason: @reason,
    corrected_at: @corrected_at,
    before: public_reading(@before, released),
    after: public_reading(@after, released),
  }
}

// A released note can be of a draft, whose id isn't public until that's released too.
fn public_reading(reading: Reading, released: Notes) -> PublicReading {
  Reading { mark, wording } = reading
  is_of_released = mark.of is some(id) and released.has(id)
  PublicReading {
    kind: mark.kind,
    of: if is_of_released { mark.of } else { none },
    wording: format.Flat(wording),
  }
}

// Whether this is all of `reading`, but with `of` just if that's a released note's id.
spec fn shows(shown: PublicReading, reading: Reading, released: Notes) -> Bool {
  shown.kind == reading.mark.kind and shown.wording.value == reading.wording and match shown.of {
    some(id) => reading.mark.of == id and released.row(id) is not none
    none => if reading.mark.of is some(id) { released.row(id) is none } else { true }
  }
}
