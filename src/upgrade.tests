import ./history
import ./samples { entries }

fn described(start: [Entry], target: [Entry]) -> Text {
  ChosenNotes { undone, applied } = choose_notes(start, target)
  (undone.map(at => "undo {start[at].note}") + applied.map(at => "do {target[at].note}")).join(", ")
}

test "a customer backs out of their branch, newest first, and then goes up the other" {
  root = entries("1", "+r")
  expect described(root + entries("1.1", "+a +fix +b"), root + entries("2", "+c +fix +d"))
    == "undo 1.1+b, undo 1.1+a, do 2+c, do 2+d"
}

test "a reversal's steps come at its own place, and going back undoes it" {
  older = entries("1", "+a")
  newer = older + entries("2", "+b -a +c")
  expect described(older, newer) == "do 2+b, do 2-a, do 2+c"
  expect described(newer, older) == "undo 2+c, undo 2-a, undo 2+b"
}

test "only a customer who has its backport hears of a fix that was made and reversed" {
  trunk = entries("2", "+fix") + entries("3", "-fix")
  expect described([], trunk) == ""
  expect described(entries("1.1", "+fix"), trunk) == "do 3-fix"
}

test "of two reversals, the last is followed" {
  start = entries("1", "+a")
  expect described(start, start + entries("2", "-a +b") + entries("3", "+a -a")) == "do 2+b, do 3-a"
}

test "a reversal from before the fork isn't followed again" {
  older = entries("1", "+a -a")
  expect described(older + entries("2", "+a"), older) == "undo 2+a"
}

test "a lost change with no reversal is undone by the first note on the branch that gave it" {
  older = entries("1", "+a")
  expect described(
    older + entries("2", "-a +b +c") + entries("3", "-b +b"),
    older + entries("1.1", "-a"),
  ) == "undo 2+c, undo 2+b"
}

test "going back past two reversals undoes the last, unless the target made the change again" {
  older = entries("1", "+a")
  newer = older + entries("2", "-a +a") + entries("3", "-a")
  expect described(newer, older) == "undo 3-a"
  expect described(newer, older + entries("1.1", "-a +a")) == "do 1.1+a"
}

type Feature = search | sync

// Returns `earlier`, and then a version for each feature that turns it on if it's off, and off if
// it's on.
fn toggled(earlier: [Entry], branch: Str, features: [Feature]) -> List<Entry> {
  var all = copy earlier
  for number, feature in features {
    sign = if is_on(all, feature.name) { "-" } else { "+" }
    all.append(entries("{branch}.{number}", "{sign}{feature.name}"))
  }

  all
}

fn is_on(all: [Entry], change: Str) -> Bool {
  all.last_where(entry => entry.effect.change == change)?.effect.adds == true
}

// The history as it would be if no change that it ends with had been reversed, once the branch that
// starts at `fork` had added it.
fn never_reversed(all: [Entry], fork: Size) -> List<Entry> {
  var kept = copy all[..fork], added = Set<Text>()
  for entry in all[fork..] {
    Effect { change, adds } = entry.effect
    if added.has(change) { continue }
    if adds and is_on(all, change) { added.add(change) }
    kept.push(entry)
  }

  kept
}

// The notes of what's gained, of what's lost and of the steps.
fn answer(start: [Entry], target: [Entry]) -> (List<Text>, List<Text>, Text) {
  gained = history.find_extras(target, start).map(at => target[at].note)
  lost = history.find_extras(start, target).map(at => start[at].note)
  (gained, lost, described(start, target))
}

test "a change that came back is dealt with as if it had never been reversed" (
  common: List<Feature>,
  leaving: List<Feature>,
  arriving: List<Feature>,
) {
  base = toggled([], "1", common)
  (start, target) = (toggled(base, "2", leaving), toggled(base, "3", arriving))
  expect answer(start, target)
    == answer(never_reversed(start, base.size), never_reversed(target, base.size))
}

// The history without any reversal after `fork` that a return follows, or that return, if it's of
// one of these changes.
fn without_returns(all: [Entry], fork: Size, changes: [Text]) -> List<Entry> {
  var branch = List<Entry>()
  for entry in all[fork..] {
    Effect { change, adds } = entry.effect
    reversed_at = branch.find_where(earlier => earlier.effect == Effect { change, adds: false })
    if adds and changes.has(change) and reversed_at is some(at) {
      _ = branch.remove(at)
    } else {
      branch.push(entry)
    }
  }

  copy all[..fork] + branch
}

test "skipping the reversal and the return of a change that I have leaves my steps as they were" (
  common: List<Feature>,
  leaving: List<Feature>,
  arriving: List<Feature>,
) {
  base = toggled([], "1", common)
  (start, target) = (toggled(base, "2", leaving), toggled(base, "3", arriving))
  mine = start.map(entry => entry.effect.change).filter(change => is_on(start, change))
  expect described(start, target) == described(start, without_returns(target, base.size, mine))
}
