// The route by which a release manager corrects a released note.
import error
import format
import json { Json }
import server/http { Request, Response, Staff }
import server/verbs { Verbs }
import ./correction { Correction, PublicCorrection }
import ./note { Details, Reading, Steps, Title, Wording }
import ./state { database, State }

pub fn add_routes(edit router: http.Router<Text>) {
  router.with(http.Options { cpu: 1s }, group => group.write("POST /corrections", create))
}

// What's left out stays as it is.
data NewCorrection is Json {
  note: Text,
  reason: Title,
  title: Title?,
  details: Details?,
  steps: Steps?,
  undo_steps: Steps?,
}

// `related` is the other released notes about the same change, which may have copied the mistake.
data CorrectionCreated is Json { record: format.Flat<PublicCorrection>, related: List<Text> }

fn create(caller: Staff<Text>, request: Request, sent: NewCorrection) -> Response {
  database.write(request, caller, (state, tx) => {
    http.json_of(201, make_correction(edit state, sent, tx.now))
  })
}

fn make_correction(edit state: State, sent: NewCorrection, now: Moment) -> CorrectionCreated {
  id = sent.note
  note = error.check_field("note", state.published.notes.get(id), "must be a released note's id")
  before = note.reading()
  after = sent.applied_to(before)
  if after == before {
    fail error.conflict("the note already reads that way", code: "unchanged")
  }

  _ = state.published.notes.update(id, stored => stored.wording = after.wording)

  entries = state.published.entries_about(note.effect.change)
  own = entries.first_where(entry => entry.note == id) else panic("a published note has a release")
  record = Correction {
    note: id,
    version: own.version,
    reason: sent.reason,
    corrected_at: now,
    before,
    after,
  }

  number = state.published.corrections.size() + 1
  state.published.corrections.insert(number, record)
  CorrectionCreated {
    record: format.Flat(record.to_public(number, state.published.notes)),
    related: entries.map(entry => entry.note).filter(other => other != id),
  }
}

fn NewCorrection.applied_to(self, reading: Reading) -> Reading {
  Wording { title, details, steps, undo_steps } = reading.wording
  wording = Wording {
    title: @title else title,
    details: @details else details,
    steps: @steps else steps,
    undo_steps: @undo_steps else undo_steps,
  }

  Reading { mark: reading.mark, wording }
}
