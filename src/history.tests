import ./samples { entries }

fn extra_notes(history: [Entry], other: [Entry]) -> List<Text> {
  find_extras(history, other).map(at => history[at].note)
}

test "a fix that came by a backport isn't new, and isn't lost" {
  (maintenance, trunk) = (entries("1.1", "+fix +old"), entries("2.0", "+new +fix"))
  expect extra_notes(trunk, maintenance) == ["2.0+new"]
  expect extra_notes(maintenance, trunk) == ["1.1+old"]
}

test "a change that's made and reversed is nowhere, and one that's made again is there once" {
  expect extra_notes(entries("2", "+a") + entries("3", "-a"), []) == []
  expect extra_notes(entries("2", "+a -a") + entries("3", "+a"), []) == ["2+a"]
}

test "a change that's reversed and made again is no difference" {
  start = entries("1", "+a")
  target = start + entries("2", "-a +a")
  expect find_extras(target, start) == [] and find_extras(start, target) == []
}

test "a note misfits if it adds what's there, or reverses what isn't" {
  history = entries("1", "+a +b -b")
  expect first_misfit(history, entries("2", "-a +a +b +c -c")) is none
  expect first_misfit(history, entries("2", "+c +a")) == 1
  expect first_misfit(history, entries("2", "-b")) == 0
  expect first_misfit(history, entries("2", "+c +c")) == 1
}
