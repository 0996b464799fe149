// The routes by which developers draft notes.
import error
import format
import json { Json }
import server/http { Created, Reply, Request, Response, SignedIn }
import server/saved_state { Tx }
import server/verbs { Verbs }
import ./access
import ./inheritance { inherit }
import ./note {
  Details, Kind, LeftOut, Mark, Note, Step, Steps, Title, Wording, checked_mark, effect_of,
}
import ./paging { PageQuery }
import ./published { Published }
import ./state { database, State }

pub fn add_routes(edit router: http.Router<Text>) {
  router.read("GET /drafts", list)
  router.read("GET /drafts/:id", show)
  router.write("POST /drafts", create)
  router.write("PUT /drafts/:id", rewrite)
  router.write("DELETE /drafts/:id", delete)
}

data DraftResponse is Json {
  id: Text,
  author: Text,
  planned_for: Text?,
  mark: format.Flat<Mark>,
  wording: format.Flat<Wording>,
}

data DraftsResponse is Json { drafts: List<DraftResponse>, next: Text? }

fn response_for(state: State, id: Str, draft: Note) -> DraftResponse {
  DraftResponse {
    id,
    author: draft.author,
    planned_for: state.planned_version(id),
    mark: format.Flat(draft.mark),
    wording: format.Flat(draft.wording),
  }
}

fn list(_: SignedIn<Text>, request: Request, query: PageQuery) -> DraftsResponse {
  database.read(request, state => {
    page = state.drafts.all()
      .page(query.cursor, query.limit, (id, draft) => response_for(state, id, draft))
    DraftsResponse { drafts: page.items, next: page.next }
  })
}

fn show(_: SignedIn<Text>, request: Request, id: Str) -> DraftResponse {
  database.read(request, state => response_for(state, id, error.found(state.drafts.get(id))))
}

// `kind` has no default, so that a rewrite can't turn a backport into a new change by leaving it
// out.
data DraftRequest is Json {
  kind: Kind,
  of: Text?,
  title: Title,
  details: Details = "",
  steps: Steps?,
  undo_steps: Steps?,
}

fn DraftRequest.to_note(self, state: State, id: Str, author: Str) -> Note {
  // Its words were sent, or have been released. Another draft's would reach customers with this
  // note, ahead of their own version.
  claim if succeeds {
    result.wording.title == @title
      and result.wording.details == @details
      and are_sent_or_released(result.wording.steps, @steps, state.published, @of)
      and are_sent_or_released(result.wording.undo_steps, @undo_steps, state.published, @of)
  }

  // A release checks each list that wasn't sent, and no other.
  claim if succeeds {
    result.left_out.steps == (@steps is none)
      and result.left_out.undo_steps == (@undo_steps is none)
  }

  mark = checked_mark(@kind, @of)
  original = if @of == id { none } else { state.original_of(mark) }
  effect = error.check_field("of", effect_of(id, @kind, original), "must be another note's id")
  wording = Wording {
    title: @title,
    details: @details,
    steps: @steps else inherit(state, mark, :steps),
    undo_steps: @undo_steps else inherit(state, mark, :undo_steps),
  }

  left_out = LeftOut { steps: @steps is none, undo_steps: @undo_steps is none }
  Note { author, mark, effect, wording, left_out }
}

spec fn are_sent_or_released(steps: [Step], sent: Steps?, published: Published, of: Text?) -> Bool {
  if sent is some(own) { return steps == own }
  steps.is_empty()
    or (of is some(id)
      and published.notes.row(id) is some(original)
      and (steps == original.wording.steps or steps == original.wording.undo_steps))
}

fn create(caller: SignedIn<Text>, request: Request, sent: DraftRequest) -> Response {
  database.write(request, caller, (state, tx) => {
    id = tx.new_id()
    if state.published.notes.has(id) { panic("a new id isn't in use") }
    draft = sent.to_note(state, id, tx.user_id)
    check_quota(state, tx)
    state.drafts.insert(id, draft)
    Created(response_for(state, id, draft)).respond()
  })
}

fn rewrite(caller: SignedIn<Text>, request: Request, id: Str, sent: DraftRequest) -> Response {
  database.write(request, caller, (state, tx) => {
    was = editable_draft(state, tx, id)
    draft = sent.to_note(state, id, was.author)
    if draft.mark != was.mark { check_not_referred_to(state, id) }
    state.drafts.put(id, draft)
    http.json_of(200, response_for(state, id, draft))
  })
}

fn delete(caller: SignedIn<Text>, request: Request, id: Str) -> Response {
  database.write(request, caller, (state, tx) => {
    _ = editable_draft(state, tx, id)
    check_not_referred_to(state, id)
    if state.planned_version(id) is not none {
      fail error.conflict("take it out of its plan first", code: "planned")
    }

    state.drafts.remove(id)
    http.empty(204)
  })
}

fn check_quota(state: State, tx: Tx) {
  own = state.drafts.count_by(it => it.author, tx.user_id)
  if own >= access.draft_quota and not access.is_release_manager(tx) {
    fail error.conflict(
      "a developer can have at most {with_commas(access.draft_quota)} drafts",
      code: "too_many_drafts",
    )
  }
}

// An error's message can have numbers in it, but not the text from `Int.with_commas`.
fn with_commas(count: Size) -> error.Sentence {
  if count < 1_000 { return "{count}" }

  // allow(may-not-terminate): each call drops three digits.
  "{with_commas(count / 1_000)},{count / 100 % 10}{count / 10 % 10}{count % 10}"
}

fn editable_draft(state: State, tx: Tx, id: Str) -> Note {
  draft = error.found(state.drafts.get(id))
  if not access.may_edit(tx, draft, state.planned_version(id) is not none) {
    fail error.forbidden("a developer can change only their own drafts, until they're planned")
  }

  draft
}

fn check_not_referred_to(state: State, id: Str) {
  if state.is_referred_to(id) {
    fail error.conflict("another note reverses or backports this one", code: "referred_to")
  }
}
