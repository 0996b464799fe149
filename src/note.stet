// What a release note says.
import json { Json }
import unicode

pub type Title = Text
  where not unicode.trim(it).is_empty() and it.char_count() <= 200, "must have 1 to 200 characters"

pub type Details = Text where it.size <= 8_000, "can have at most 8,000 bytes"
pub type Step = Text where not unicode.trim(it).is_empty(), "can't be blank"

pub type Steps = List<Step>
  where it.size <= 100 and it.sum(step => step.size) <= 8_000,
    "can have at most 100 steps, of 8,000 bytes in all"

// `steps` are what a customer does on receiving the note, and `undo_steps` on going back to be
// without it.
pub data Wording is Json { title: Title, details: Details, steps: Steps, undo_steps: Steps }

pub data Note { author: Text, wording: Wording }
