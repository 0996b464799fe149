import ./samples { entries }

fn described(start: [Entry], target: [Entry]) -> Text {
  Route { undone, applied } = route(start, target)
  (undone.map(at => "undo {start[at].note}") + applied.map(at => "do {target[at].note}")).join(", ")
}

test "a customer backs out of their branch, newest first, and then goes up the other" {
  root = entries("1", "+r")
  expect described(root + entries("1.1", "+a +fix +b"), root + entries("2", "+c +fix +d"))
    == "undo 1.1+b, undo 1.1+a, do 2+c, do 2+d"
}

test "a reversal's steps come at its own place, and going back undoes it" {
  older = entries("1", "+a")
  newer = older + entries("2", "+b -a +c")
  expect described(older, newer) == "do 2+b, do 2-a, do 2+c"
  expect described(newer, older) == "undo 2+c, undo 2-a, undo 2+b"
}

test "only a customer who has its backport hears of a fix that was made and reversed" {
  trunk = entries("2", "+fix") + entries("3", "-fix")
  expect described([], trunk) == ""
  expect described(entries("1.1", "+fix"), trunk) == "do 3-fix"
}

test "of two reversals, the first is followed" {
  start = entries("1", "+a")
  expect described(start, start + entries("2", "-a +b") + entries("3", "+a -a")) == "do 2-a, do 2+b"
}

test "a reversal from before the fork isn't followed again" {
  older = entries("1", "+a -a")
  expect described(older + entries("2", "+a"), older) == "undo 2+a"
}

test "a lost change with no reversal is undone by the last note that gave it" {
  older = entries("1", "+a")
  expect described(
    older + entries("2", "-a +b +c") + entries("3", "-b +b"),
    older + entries("1.1", "-a"),
  ) == "undo 3+b, undo 2+c"
}

test "going back past two reversals undoes the first, unless the target made the change again" {
  older = entries("1", "+a")
  newer = older + entries("2", "-a +a") + entries("3", "-a")
  expect described(newer, older) == "undo 2-a"
  expect described(newer, older + entries("1.1", "-a +a")) == "do 1.1+a"
}
