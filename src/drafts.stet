// The routes by which developers draft notes.
import format
import json { Json }
import server/http { Created, Reply, Request, Response, SignedIn }
import server/verbs { Verbs }
import ./note { Note, Steps, Title, Wording }
import ./state { database }

pub fn add_routes(edit router: http.Router<Text>) { router.write("POST /drafts", create) }

data DraftRequest is Json {
  title: Title,
  details: Text = "",
  steps: Steps = [],
  undo_steps: Steps = [],
}

data DraftResponse is Json { id: Text, author: Text, wording: format.Flat<Wording> }

fn create(caller: SignedIn<Text>, request: Request, sent: DraftRequest) -> Response {
  database.write(request, caller, (state, tx) => {
    DraftRequest { title, details, steps, undo_steps } = sent
    wording = Wording { title, details, steps, undo_steps }
    id = tx.new_id()
    state.drafts.insert(id, Note { author: tx.user_id, wording })
    Created(DraftResponse { id, author: tx.user_id, wording: format.Flat(wording) }).respond()
  })
}
