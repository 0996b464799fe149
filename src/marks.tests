// Makes random histories and corrections. A model says how each correction ends, and then a second
// server, on which the notes are published as they now read, has to give the same answers.
import json
import random
import server/scenarios { TestClient, anonymous }
import ./scenes { changes, expect_conflict, ship, signed_in, with_server }

with scenarios

// The model names notes and versions by their positions. It stores no effects, and follows the
// marks each time.
data ModelNote { kind: Text, of: Int?, title: Text }
data ModelVersion { parent: Int?, notes: List<Int> }
data Model { notes: List<ModelNote> = [], versions: List<ModelVersion> = [] }

// This note, the one that it's of, and so on.
fn Model.chain(self, note: Int) -> List<Int> {
  var chain: List<Int> = [note], at = note
  while @notes[at].of is some(of) {
    chain.push(of)
    at = of
  }

  chain
}

fn Model.change_of(self, note: Int) -> Int { @chain(note).last() else note }

fn Model.adds(self, note: Int) -> Bool {
  @chain(note).count(link => @notes[link].kind == "reversal") % 2 == 0
}

fn Model.history(self, version: Int?) -> List<Int> {
  at = version else return []
  @history(@versions[at].parent) + @versions[at].notes
}

fn Model.fits_after(self, history: [Int], note: Int) -> Bool {
  latest = history.last_where(earlier => @change_of(earlier) == @change_of(note))
  (latest is some(found) and @adds(found)) != @adds(note)
}

fn Model.released(self) -> List<Int> { @versions.flat_map(version => version.notes) }

// The version and the note of the first misfit.
fn Model.first_misfit(self) -> (Int, Int)? {
  for number, version in @versions {
    for at, note in version.notes {
      if not @fits_after(@history(version.parent) + version.notes[..at], note) {
        return (number, note)
      }
    }
  }

  none
}

// A server's manager, and the ids that it gave to the model's notes.
type Server { root: TestClient, ids: Map<Int, Text> = Map() }

fn Server.fields_of(self, note: ModelNote) -> json.Writer {
  (steps, undo_steps): (List<Text>, List<Text>) = (["do {note.title}"], ["undo {note.title}"])
  json.object()
    .put("kind", note.kind)
    .put("of", note.of.map(of => @ids[of]))
    .put("title", note.title)
    .put("steps", steps)
    .put("undo_steps", undo_steps)
}

// Drafts this note and any that it leads to, unless they've been drafted.
fn Server.draft(edit self, model: Model, note: Int) {
  for link in model.chain(note).reversed() {
    if not @ids.has(link) {
      @ids[link] = @root.post("/drafts", @fields_of(model.notes[link]).finish()).text_at("id")
    }
  }
}

fn Server.release(self, model: Model, number: Int) {
  ModelVersion { parent, notes } = model.versions[number]
  ship(@root, "v{number}", parent.map(at => "v{at}"), notes.map(note => @ids[note]))
}

// Every answer, with the model's names in place of ids.
fn Server.answers(self, model: Model) -> List<Text> {
  var answers = List<Text>()
  for from in 0..model.versions.size {
    for to in 0..model.versions.size {
      reply = changes("v{from}", "v{to}")
      expect reply.status() == 200
      var answer = copy reply.body
      for note, id in @ids { answer = answer.replace(id, "note {note}") }
      answers.push(answer)
    }
  }

  answers
}

fn random_note(edit rng: random.Rng, title: Str, originals: [Int]) -> ModelNote {
  kind = ["change", "backport", "reversal"][rng.below(3)]
  if kind == "change" or originals.is_empty() {
    return ModelNote { kind: "change", of: none, title }
  }

  ModelNote { kind, of: originals[rng.below(originals.size)], title }
}

// Drafts some notes, and releases a version with some of all the drafts that fit it.
fn add_version(edit rng: random.Rng, edit model: Model, edit server: Server) {
  for _ in 0..4 {
    note = model.notes.size
    model.notes.push(random_note(edit rng, "n{note}", List.filled_by(note, i => i)))
    server.draft(model, note)
  }

  parent = if model.versions.is_empty() { none } else { some(rng.below(model.versions.size)) }
  var notes = List<Int>()
  for note in 0..model.notes.size {
    is_free =
      not model.released().has(note) and model.fits_after(model.history(parent) + notes, note)
    if is_free and rng.below(2) == 0 { notes.push(note) }
  }

  model.versions.push(ModelVersion { parent, notes })
  server.release(model, model.versions.size - 1)
}

fn try_correction(edit rng: random.Rng, edit model: Model, server: Server) {
  released = model.released()
  if released.is_empty() { return }
  note = released[rng.below(released.size)]
  title = model.notes[note].title + if rng.below(2) == 0 { "" } else { "'" }
  reading = random_note(edit rng, title, released)
  body = server.fields_of(reading).put("note", server.ids[note]).put("reason", "A slip")
  reply = server.root.post("/corrections", body.finish())

  var corrected = copy model
  corrected.notes[note] = reading
  if reading == model.notes[note] {
    expect_conflict(reply, "unchanged")
  } else if reading.of is some(of) and model.chain(of).has(note) {
    expect_conflict(reply, "circular")
  } else if corrected.first_misfit() is some((version, misfit)) {
    code = if corrected.adds(misfit) { "already_present" } else { "nothing_to_reverse" }
    expect_conflict(reply, code)
    expect reply.text_at("message").starts_with("version v{version} ")
      and reply.text_at("message").ends_with(server.ids[misfit])
  } else {
    model = corrected
    related =
      released.filter(other => other != note and model.change_of(other) == model.change_of(note))
    expect reply.json_at("related") == json.encode(related.map(other => server.ids[other]))
    expect reply.text_at("version")
      == "v{model.versions.find_where(it => it.notes.has(note)) else -1}"
  }
}

test "every answer is what it would be if each note had been published as it now reads" (
  seed: u64,
) {
  set_time_limit(120s)
  var rng = random.new(seed), model = Model {}, answers = List<Text>()
  with_server(() => {
    var server = Server { root: signed_in("root") }
    for _ in 0..5 {
      add_version(edit rng, edit model, edit server)
      for _ in 0..5 { try_correction(edit rng, edit model, server) }
    }

    answers = server.answers(model)
  })

  with_server(() => {
    var fresh = Server { root: signed_in("root") }
    for note in 0..model.notes.size { fresh.draft(model, note) }
    for number in 0..model.versions.size { fresh.release(model, number) }
    expect fresh.answers(model) == answers
  })
}
