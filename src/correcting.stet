// The route by which a release manager corrects a released note.
import error
import format
import json { Json }
import system
import server/http { Request, Response, Staff }
import server/verbs { Verbs }
import ./correction_record { Correction, PublicCorrection, Reason }
import ./marks
import ./note { Details, Kind, Mark, Note, Notes, Reading, Steps, Title, Wording, checked_mark }
import ./state { State, database, words_keep_it_valid }

pub fn add_routes(edit router: http.Router<Text>) {
  // A corrected mark rewrites every note that follows it, and nothing limits how many those are.
  options = http.Options { cpu: 30s, memory: system.no_limit }
  router.with(options, group => group.write("POST /corrections", create))
}

// What's left out stays as it is.
data NewCorrection is Json {
  note: Text,
  reason: Reason,
  title: Title?,
  details: Details?,
  steps: Steps?,
  undo_steps: Steps?,
  kind: Kind?,
  of: Text?,
}

// `related` is the other released notes about the same change, which may have copied the mistake.
data CorrectionCreated is Json { record: format.Flat<PublicCorrection>, related: List<Text> }

fn create(caller: Staff<Text>, request: Request, sent: NewCorrection) -> Response {
  database.write(request, caller, (state, tx) => {
    http.json_of(201, make_correction(edit state, sent, tx.now))
  })
}

fn make_correction(edit state: State, sent: NewCorrection, now: Moment) -> CorrectionCreated {
  // The note has the words and the mark that were sent, and keeps the rest.
  claim if succeeds {
    (old state).published.notes.row(sent.note) is some(was)
      and state.published.notes.row(sent.note) is some(note)
      and note.wording.title == (sent.title else was.wording.title)
      and note.wording.details == (sent.details else was.wording.details)
      and note.wording.steps == (sent.steps else was.wording.steps)
      and note.wording.undo_steps == (sent.undo_steps else was.wording.undo_steps)
      and note.mark.kind == (sent.kind else was.mark.kind)
      and note.mark.of == if sent.kind is none { was.mark.of } else { sent.of }
  }

  // Every other note reads as it did.
  claim if succeeds {
    every id: Text {
      state.drafts.row(id)?.reading() == (old state).drafts.row(id)?.reading()
        and (id == sent.note
          or state.published.notes.row(id)?.reading()
            == (old state).published.notes.row(id)?.reading())
    }
  }

  claim if succeeds {
    state.published.corrections.row(result.record.value.number) is some(record)
      and record.note == sent.note
      and record.reason == sent.reason
  }

  id = sent.note
  note = error.check_field("note", state.published.notes.get(id), "must be a released note's id")
  before = note.reading()
  after = Reading {
    mark: sent.mark(state.published.notes) else before.mark,
    wording: sent.applied_to(before.wording),
  }

  if after == before {
    fail error.conflict("the note already reads that way", code: "unchanged")
  }

  if after.mark != before.mark { marks.change_mark(edit state, id, after.mark) }
  spec remarked = state
  corrected = Note {
    ..state.published.notes.get(id) else panic("a corrected note stays"),
    wording: after.wording,
  }

  entries = state.published.entries_about(corrected.effect.change)
  own = entries.first_where(entry => entry.note == id) else panic("a published note has a release")
  record = Correction {
    note: id,
    version: own.version,
    reason: sent.reason,
    corrected_at: now,
    before,
    after,
  }

  number = state.published.corrections.size() + 1
  state.published.notes.put(id, corrected)
  state.published.corrections.insert(number, record)
  proof words_keep_it_valid(remarked, state)
  CorrectionCreated {
    record: format.Flat(record.to_public(number, state.published.notes)),
    related: entries.map(entry => entry.note).filter(other => other != id),
  }
}

// Returns none if the mark is left out.
fn NewCorrection.mark(self, released: Notes) -> Mark? {
  if @kind is none and @of is none { return none }
  mark = checked_mark(error.check_field("kind", @kind, "is needed along with `of`"), @of)
  if mark.of is some(of) and not released.has(of) {
    fail error.with_field(error.bad_request("must be a released note's id"), "of")
  }

  mark
}

fn NewCorrection.applied_to(self, wording: Wording) -> Wording {
  Wording {
    title: @title else wording.title,
    details: @details else wording.details,
    steps: @steps else wording.steps,
    undo_steps: @undo_steps else wording.undo_steps,
  }
}
