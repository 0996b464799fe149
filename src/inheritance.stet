// The steps that a backport or a reversal inherits. A customer who gets a fix by a backport is
// never shown the original's steps, so the backport mustn't lose them by default.
//
// Each list that a draft leaves out is copied from its original whenever the draft is saved. The
// draft records which those were, and isn't released if a copy no longer matches.
import error
import ./note { LeftOut, Mark, Note, Steps, Wording }
import ./state { State }

// A case's name is also the field's name in a request.
pub table StepList | opposite: StepList {
  steps            | :undo_steps
  undo_steps       | :steps
}

fn StepList.of_wording(self, wording: Wording) -> Steps {
  match self {
    :steps => wording.steps
    :undo_steps => wording.undo_steps
  }
}

fn StepList.is_left_out(self, left_out: LeftOut) -> Bool {
  match self {
    :steps => left_out.steps
    :undo_steps => left_out.undo_steps
  }
}

// What the original now has for this list of a note: the same list for a backport, and the opposite
// one for a reversal. Returns none for a new change, which has no original.
fn originals_steps(state: State, mark: Mark, list: StepList) -> Steps? {
  of = try mark.of
  theirs = if mark.kind is :reversal { list.opposite } else { list }
  state.drafts.read(of, note => theirs.of_wording(note.wording))
    else state.published.notes.read(of, note => theirs.of_wording(note.wording))
}

// Returns the steps to save for a list that a draft with this mark leaves out.
pub fn inherit(state: State, mark: Mark, list: StepList) -> Steps {
  steps = originals_steps(state, mark, list) else return []

  // A draft's steps would reach customers ahead of their own version if they were copied, and
  // mustn't be dropped unnoticed, so the author has to give some.
  if mark.of is some(of) and state.drafts.has(of) and not steps.is_empty() {
    fail error.with_field(
      error.bad_request("is needed, since the original's steps haven't been released"),
      list.name,
    )
  }

  steps
}

// Refuses to release these drafts if one has a stale copy. The copy isn't refreshed here, since
// that would publish steps that nobody has read in this note.
pub fn check_current(state: State, ids: [Text]) {
  claim succeeds == ids.all(id => state.has_current_steps(id))

  for at, id in ids {
    draft = state.drafts.get(id) else panic("a planned draft can't be deleted")
    if StepList.all.any(list => is_stale(state, draft, list)) {
      fail error.with_field(
        error.conflict("inherits steps that have changed, so save it again", code: "stale_steps"),
        "notes[{at}]",
      )
    }
  }
}

fn is_stale(state: State, draft: Note, list: StepList) -> Bool {
  list.is_left_out(draft.left_out)
    and originals_steps(state, draft.mark, list) is some(current)
    and current != list.of_wording(draft.wording)
}
