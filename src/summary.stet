// What a customer is told about moving from one released version to another.
import error
import json { Json }
import ./history { Entry }
import ./published { Published }
import ./upgrade

// `note` is the id of the note that brought the change, and `version` is where that was published.
pub data Item { note: Text, version: Text, title: Text, details: Text }

pub type Action = undo | apply

// One thing to do, and the note that it comes from.
pub data Step { instruction: Text, action: Action, note: Text, version: Text }

pub data Summary { from: Text, to: Text, gained: List<Item>, lost: List<Item>, steps: List<Step> }
pub Summary is Json

pub fn between(published: Published, from: Str, to: Str) -> Summary {
  start = published.history(from) else fail not_released("from")
  target = published.history(to) else fail not_released("to")
  route = upgrade.route(start, target)
  Summary {
    from,
    to,
    gained: history.only_in(target, start).map(at => item_for(published, target[at])),
    lost: history.only_in(start, target).map(at => item_for(published, start[at])),
    steps: route.undone.flat_map(at => steps_for(published, start[at], :undo))
      + route.applied.flat_map(at => steps_for(published, target[at], :apply)),
  }
}

fn not_released(field: Str) -> error.Error {
  error.with_field(error.not_found("isn't a released version"), field)
}

fn item_for(published: Published, entry: Entry) -> Item {
  wording = published.note_for(entry).wording
  Item { note: entry.note, version: entry.version, title: wording.title, details: wording.details }
}

fn steps_for(published: Published, entry: Entry, action: Action) -> List<Step> {
  wording = published.note_for(entry).wording
  instructions = match action {
    :undo => wording.undo_steps
    :apply => wording.steps
  }

  instructions.map(instruction => Step {
    instruction,
    action,
    note: entry.note,
    version: entry.version,
  })
}
