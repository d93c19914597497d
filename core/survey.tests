import ./operations
import ./volume { small_volume }

fn names_met(order: Order) -> Text {
  var volume = small_volume(100, 32), names = List<Text>()
  for path in ["a", "b", "a/c", "b/d"] { operations.make_directory(edit volume, path) }
  for path in ["a/c/1", "b/d/2"] { operations.create(edit volume, path, []) }
  each_entry(edit volume, order, entry => names.push(entry.name().utf8_lossy()))
  names.join(" ")
}

test "a survey meets every entry once, and takes the directories in the order that's asked for" {
  expect names_met(:oldest_first) == "a b c d 1 2"
  expect names_met(:newest_first) == "a b d 2 c 1"
}
