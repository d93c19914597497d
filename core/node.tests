test max_name_size {
  128  => 19
  1024 => 243
  2048 => 255
}

fn apply(edit node: [u8], patch: Patch) {
  node[patch.at..patch.at + patch.bytes.size].copy_from(patch.bytes)
}

fn named(name: Str) -> Record {
  Record { name: copy name.bytes, target: Target { number: 1 } }
}

test "a branch's first child covers every earlier name" (other: List<u8>) {
  node = encode(true, [named("z"), named("g"), named("p")], 128)
  expect ["a", "g", "h", "p", "zz"].map(name => search(node, name)) == [0, 1, 1, 2, 2]
  expect search(node, other) == ["g", "p"].count(start => not other.less(start))
}

type Key = u8 where it < 10
type Step = put(Key, Target) | remove(Key)

test "a leaf agrees with a sorted list, and a half-made insertion doesn't show" (
  steps: List<Step>,
) {
  var node = List.filled(128, u8(0)), model = List<Record>()
  for step in steps {
    (:put(key, _) | :remove(key)) = step
    name = List.filled(2 * Int(key) + 1, 'z' - key)
    position = search(node, name)
    expect position == model.count(record => record.name < name)
    is_there = model.any(record => record.name == name)
    match step {
      :put(_, target) if is_there => {
        apply(edit node, retargeting(node, position, target))
        model[position].target = target
      }
      :put(_, target) => {
        fits = 6 + model.sum(record => 11 + record.name.size) + 11 + name.size <= 128
        expect has_room(node, name.size) == fits
        if not fits { continue }
        for patch in insertion(node, position, Record { name, target }) {
          expect records(node) == model
          apply(edit node, patch)
        }

        model.insert(position, Record { name, target })
      }
      :remove(_) => if is_there {
        apply(edit node, removal(node, position))
        _ = model.remove(position)
      }
    }

    expect records(node) == model
  }
}
