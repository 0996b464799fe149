// The routes that anyone may read.
import error
import format
import json { Json }
import server/http { Anyone, Request, Response }
import server/verbs { Verbs }
import ./correction_record { PublicCorrection }
import ./note { Kind, Wording }
import ./paging { PageQuery }
import ./published { Release }
import ./state { read_published }
import ./summary

pub fn add_routes(edit router: http.Router<Text>) {
  router.read("GET /releases", list_releases)
  router.read("GET /releases/:version", show_release)
  router.read("GET /changes", show_changes)
  router.read("GET /corrections", list_corrections)
}

data ListedRelease { version: Text, parent: Text?, released_at: Moment }
data ReleasesResponse is Json { releases: List<ListedRelease>, next: Text? }

fn list_releases(_: Anyone, request: Request, query: PageQuery) -> ReleasesResponse {
  read_published(request, published => {
    newest_first = published.releases.all_by(it => it.number).reversed()
    page = newest_first.page(query.cursor, query.limit, (version, release) => {
      ListedRelease { version, parent: release.parent, released_at: release.released_at }
    })

    ReleasesResponse { releases: page.items, next: page.next }
  })
}

// This leaves out what a note is `of`, since that may still be a draft.
data PublicNote { id: Text, kind: Kind, wording: format.Flat<Wording> }

data ReleaseResponse is Json {
  version: Text,
  parent: Text?,
  released_at: Moment,
  notes: List<PublicNote>,
}

fn show_release(_: Anyone, request: Request, version: Str) -> Response {
  read_published(request, published => {
    release = error.found(published.releases.get(version))
    notes = release.entries.map(entry => {
      note = published.note_for(entry)
      PublicNote { id: entry.note, kind: note.mark.kind, wording: format.Flat(note.wording) }
    })

    Release { parent, released_at, .. } = release
    http.json_of(200, ReleaseResponse { version, parent, released_at, notes })
  })
}

data Journey is http.Query { from: Text, to: Text }

// The JSON is written inside the read, where a long answer doesn't hold up other requests.
fn show_changes(_: Anyone, request: Request, journey: Journey) -> Response {
  read_published(request, published => {
    http.json_of(200, summary.between(published, journey.from, journey.to))
  })
}

data CorrectionsResponse is Json { corrections: List<PublicCorrection>, next: Text? }

fn list_corrections(_: Anyone, request: Request, query: PageQuery) -> Response {
  read_published(request, published => {
    newest_first = published.corrections.all().reversed()
    page = newest_first.page(query.cursor, query.limit, (number, record) => {
      record.to_public(number, published.notes)
    })

    http.json_of(200, CorrectionsResponse { corrections: page.items, next: page.next })
  })
}
