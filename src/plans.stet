// The routes by which a release manager plans a version. Customers see nothing of a plan.
import error
import format
import json { Json }
import server/http { Request, Response, SignedIn, Staff }
import server/verbs { Verbs }
import ./paging { PageQuery }
import ./state { database, State }
import ./version { Version, checked_name }

pub fn add_routes(edit router: http.Router<Text>) {
  router.read("GET /plans", list)
  router.read("GET /plans/:version", show)
  router.write("DELETE /plans/:version", delete)

  // allow(mass-assignment): a plan has only what its manager chooses.
  router.write("PUT /plans/:version", save)
}

data PlanResponse is Json { version: Text, plan: format.Flat<Version> }
data PlansResponse is Json { plans: List<PlanResponse>, next: Text? }

fn response_for(version: Str, plan: Version) -> PlanResponse {
  PlanResponse { version, plan: format.Flat(plan) }
}

fn list(_: SignedIn<Text>, request: Request, query: PageQuery) -> PlansResponse {
  database.read(request, state => {
    page =
      state.plans.all().page(query.cursor, query.limit, (name, plan) => response_for(name, plan))
    PlansResponse { plans: page.items, next: page.next }
  })
}

fn show(_: SignedIn<Text>, request: Request, version: Str) -> PlanResponse {
  database.read(request, state => response_for(version, error.found(state.plans.get(version))))
}

// The parent needn't exist yet, so versions can be planned in any order.
fn save(caller: Staff<Text>, request: Request, version: Str, plan: Version) -> Response {
  name = checked_name(version)
  database.write(request, caller, (state, _) => {
    state.check_unreleased(name)
    check_notes(state, name, plan.notes)
    state.plans.put(name, plan)
    http.json_of(200, response_for(name, plan))
  })
}

fn check_notes(state: State, version: Str, ids: [Text]) {
  claim succeeds == every at in 0..ids.size { is_free_for(state, version, ids, at) }

  var seen = Set<Text>()
  for at, id in ids {
    invariant every each: Text { seen.has(each) == ids[..at].has(each) }

    field = "notes[{at}]"
    if not state.drafts.has(id) or seen.has(id) {
      fail error.with_field(error.bad_request("must be a draft's id, given once"), field)
    }

    if state.planned_version(id) is some(other) and other != version {
      fail error.with_field(error.conflict("is in another plan", code: "planned"), field)
    }

    seen.add(id)
  }
}

// Whether the id at this position is a draft's, isn't a repeat, and is in no other version's plan.
spec fn is_free_for(state: State, version: Text, ids: [Text], at: Int) -> Bool {
  ids.get(at) is some(id)
    and state.drafts.row(id) is not none
    and not ids[..at].has(id)
    and every other: Text { other == version or not state.is_planned_for(other, id) }
}

// Its drafts stay, and are free for another plan.
fn delete(caller: Staff<Text>, request: Request, version: Str) -> Response {
  database.write(request, caller, (state, _) => {
    if not state.plans.has(version) { fail error.not_found() }
    state.plans.remove(version)
    http.empty(204)
  })
}
