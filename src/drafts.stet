// The routes by which developers draft notes.
import error
import format
import json { Json }
import server/http { Created, Reply, Request, Response, SignedIn }
import server/saved_state { Tx }
import server/verbs { Verbs }
import ./access
import ./note { Details, Note, Steps, Title, Wording }
import ./paging { PageQuery }
import ./state { database, State }

pub fn add_routes(edit router: http.Router<Text>) {
  router.read("GET /drafts", list)
  router.read("GET /drafts/:id", show)
  router.write("POST /drafts", create)
  router.write("PUT /drafts/:id", rewrite)
  router.write("DELETE /drafts/:id", delete)
}

data DraftResponse is Json { id: Text, author: Text, wording: format.Flat<Wording> }
data DraftsResponse is Json { drafts: List<DraftResponse>, next: Text? }

fn response_for(id: Str, draft: Note) -> DraftResponse {
  DraftResponse { id, author: draft.author, wording: format.Flat(draft.wording) }
}

fn list(_: SignedIn<Text>, request: Request, query: PageQuery) -> DraftsResponse {
  database.read(request, state => {
    page =
      state.drafts.all().page(query.cursor, query.limit, (id, draft) => response_for(id, draft))
    DraftsResponse { drafts: page.items, next: page.next }
  })
}

fn show(_: SignedIn<Text>, request: Request, id: Str) -> DraftResponse {
  database.read(request, state => response_for(id, error.found(state.drafts.get(id))))
}

data DraftRequest is Json {
  title: Title,
  details: Details = "",
  steps: Steps = [],
  undo_steps: Steps = [],
}

fn DraftRequest.to_note(self, author: Str) -> Note {
  wording = Wording { title: @title, details: @details, steps: @steps, undo_steps: @undo_steps }
  Note { author, wording }
}

fn create(caller: SignedIn<Text>, request: Request, sent: DraftRequest) -> Response {
  database.write(request, caller, (state, tx) => {
    (id, draft) = (tx.new_id(), sent.to_note(tx.user_id))
    state.drafts.insert(id, draft)
    Created(response_for(id, draft)).respond()
  })
}

fn rewrite(caller: SignedIn<Text>, request: Request, id: Str, sent: DraftRequest) -> Response {
  database.write(request, caller, (state, tx) => {
    draft = sent.to_note(editable_draft(state, tx, id).author)
    state.drafts.put(id, draft)
    http.json_of(200, response_for(id, draft))
  })
}

fn delete(caller: SignedIn<Text>, request: Request, id: Str) -> Response {
  database.write(request, caller, (state, tx) => {
    _ = editable_draft(state, tx, id)
    state.drafts.remove(id)
    http.empty(204)
  })
}

fn editable_draft(state: State, tx: Tx, id: Str) -> Note {
  draft = error.found(state.drafts.get(id))
  if not access.may_edit(tx, draft) {
    fail error.forbidden("only its author or a release manager can change a draft")
  }

  draft
}
