// The route by which a release manager turns a plan into a release.
import error
import json { Json }
import server/http { Created, Reply, Request, Response, Staff }
import server/verbs { Verbs }
import ./history { Entry, fits }
import ./inheritance
import ./note { Effect, Notes }
import ./published { Published, Release, history_is_kept }
import ./state { database, State }
import ./version { Version }

pub fn add_routes(edit router: http.Router<Text>) {
  // allow(mass-assignment): the plan that's sent is only compared.
  router.with(http.Options { cpu: 1s }, group => group.write("POST /releases", create))
}

// `plan` is the one that the manager reviewed.
data NewRelease is Json { version: Text, plan: Version? }
data ReleaseCreated is Json { version: Text, released_at: Moment }

fn create(caller: Staff<Text>, request: Request, new: NewRelease) -> Response {
  database.write(request, caller, (state, tx) => {
    publish(edit state, new.version, new.plan, tx.now)
    Created(ReleaseCreated { version: new.version, released_at: tx.now }).respond()
  })
}

fn publish(edit state: State, version: Str, reviewed: Version?, now: Moment) {
  // A plan that's ready is never refused, and no other is released.
  claim if (old state).is_valid() { succeeds == is_ready(old state, version, reviewed) }
  claim if succeeds {
    state.published.releases.row(version)?.released_at == now and state.plans.row(version) is none
  }

  claim if succeeds and (old state).published.is_valid() { state.published.has_fitting_notes() }

  // Every refusal comes before the first edit.
  claim if fails { identical(state, old state) }

  // Rule 10. If a manager sends the plan that they reviewed, no other is released.
  claim if succeeds and reviewed is some(sent) {
    state.published.releases.row(version) is some(release)
      and release.parent == sent.parent
      and release.entries.map(entry => entry.note) == sent.notes
  }

  spec earlier = state.published
  state.check_unreleased(version)
  plan = error.found(state.plans.get(version))
  if reviewed is some(sent) and sent != plan {
    fail error.conflict("the saved plan differs from the one that was sent", code: "plan_changed")
  }

  parent_history = history_of_parent(state.published, plan.parent)
  entries = entries_for(state.drafts, version, plan.notes)
  check_plan_fits(parent_history, entries)
  inheritance.check_current(state, plan.notes)

  publish_notes(edit state.drafts, edit state.published.notes, plan.notes)
  number = state.published.releases.size()
  state.published.releases.insert(version, Release {
    parent: plan.parent,
    number,
    released_at: now,
    entries,
  })

  prove every name: Text {
    if earlier.is_one_tree() and earlier.releases.row(name) is not none {
      state.published.history_of(name) == earlier.history_of(name)
    }
  } by {
    history_is_kept(earlier, state.published, name)
  }

  state.plans.remove(version)
}

// Whether this version is unreleased, is planned as it was reviewed, has its parent released or is
// the first, and has only notes that fit and whose inherited steps are current.
spec fn is_ready(state: State, version: Text, reviewed: Version?) -> Bool {
  plan = state.plans.row(version) else return false
  releases = state.published.releases
  has_parent = match plan.parent {
    some(parent) => releases.row(parent) is not none
    none => releases.count_in(:all) == 0
  }

  releases.row(version) is none
    and (reviewed is none or reviewed == plan)
    and has_parent
    and plan.notes.all(id => state.has_current_steps(id))
    and fits(
      state.published.history_of(plan.parent),
      planned_entries(state.drafts, version, plan.notes),
    )
}

spec fn planned_entries(drafts: Notes, version: Text, ids: [Text]) -> [Entry] {
  ids.map(id => {
    // A valid plan's drafts all exist.
    effect = drafts.row(id)?.effect else Effect { change: id, adds: true }
    Entry { version, note: id, effect }
  })
}

fn entries_for(drafts: Notes, version: Str, ids: [Text]) -> List<Entry> {
  claim result == planned_entries(drafts, version, ids)
  claim result.map(entry => entry.note) == ids
  claim every entry in result {
    entry.version == version and drafts.row(entry.note)?.effect == entry.effect
  }

  ids.map(id => {
    effect = drafts.read(id, draft => draft.effect) else panic("a planned draft can't be deleted")
    Entry { version, note: id, effect }
  })
}

// Moves these drafts to the published notes.
fn publish_notes(edit drafts: Notes, edit notes: Notes, ids: [Text]) {
  claim has_moved(ids, old drafts, old notes, drafts, notes)

  for id in ids {
    note = drafts.get(id) else panic("a planned draft can't be deleted")
    drafts.remove(id)
    notes.insert(id, note)
  }
}

// Whether just these drafts have become published notes, unchanged, and none has replaced another.
spec fn has_moved(
  ids: [Text],
  old_drafts: Notes,
  old_notes: Notes,
  drafts: Notes,
  notes: Notes,
) -> Bool {
  every id: Text {
    if ids.has(id) {
      drafts.row(id) is none
        and old_notes.row(id) is none
        and old_drafts.row(id) is not none
        and notes.row(id) == old_drafts.row(id)
    } else {
      drafts.row(id) == old_drafts.row(id) and notes.row(id) == old_notes.row(id)
    }
  }
}

fn history_of_parent(published: Published, parent: Text?) -> List<Entry> {
  if parent is some(name) {
    return published.history(name)
      else fail error.conflict("its parent has to be released first", code: "parent_unreleased")
  }

  // A parent that was forgotten would tell customers, for good, that this version has lost
  // everything.
  if published.releases.size() > 0 {
    fail error.conflict("only the first release can have no parent", code: "parent_needed")
  }

  []
}

// A note that would do nothing is probably marked wrongly or planned for the wrong branch.
fn check_plan_fits(parent_history: [Entry], entries: [Entry]) {
  at = history.first_misfit(parent_history, entries) else return
  refusal = if entries[at].effect.adds {
    error.conflict("adds a change that this branch already has", code: "already_present")
  } else {
    error.conflict("reverses a change that this branch doesn't have", code: "nothing_to_reverse")
  }

  fail error.with_field(refusal, "notes[{at}]")
}
