import random { Rng }
import ./volume { small_volume }
import ./operations
import ./syncing

// The plain version checks all of a path's names first, and then searches a directory for each.
fn plain_existing(edit volume: Volume, path: Str) -> Inode {
  names = path.split('/').filter(name => not name.is_empty())
  for name in names {
    if name == "." or name == ".." { fail Error.bad_name }
    if name.size > node.max_name_size(volume.block_size()) { fail Error.name_too_long }
  }

  var reached = volume.inode(root_directory)
  for name in names {
    :directory(parent) = reached.body else fail Error.not_a_directory
    entry = directory.find(edit volume, parent.root, name) else fail Error.not_found
    reached = volume.inode(entry.number)
    if reached.body is :directory(inner) and inner.stamp != entry.stamp { fail Error.not_found }
  }

  reached
}

fn any_path(edit rng: Rng) -> Text {
  var path = ["", "", "/"][rng.below(3)].text()
  for _ in 0..rng.below(4) {
    path.add(
      if rng.chance(0.03) {
        [".", "..", "a-name-that-is-too-long"][rng.below(3)]
      } else {
        ["a", "b", "nine-long", "too-long-to-cache"][rng.below(4)]
      }
    )

    path.add(["/", "/", "//"][rng.below(3)])
  }

  if rng.chance(0.7) { path.trim_suffix("/") } else { path }
}

fn change_anything(edit volume: Volume, edit rng: Rng) {
  path = any_path(edit rng)
  match rng.below(8) {
    0 => operations.create(edit volume, path, rng.bytes(rng.below(150)))
    1 => operations.make_directory(edit volume, path)
    2 => operations.append(edit volume, path, rng.bytes(rng.below(60)))
    3 => operations.rename(edit volume, path, any_path(edit rng))
    4 => operations.delete(edit volume, path)
    5 => operations.cross_post(edit volume, path, [any_path(edit rng)])
    6 => { _ = operations.withdraw(edit volume, path) }
    else => syncing.sync(edit volume)
  }
}

type Outcome = found(Inode) | contents(File) | refused(Error)

fn outcome(look: fn() -> Outcome fails Error) -> Outcome {
  look() catch error { :refused(error) }
}

test "a lookup agrees with the plain one, whatever has been done" (seed: u32) {
  var rng = random.new(seed), volume = small_volume(100, [1, 8, 200][rng.below(3)])
  for _ in 0..300 {
    change_anything(edit volume, edit rng) catch _ {}  // Many are refused.
    for _ in 0..3 {
      path = any_path(edit rng)
      plain = outcome(() => :found(plain_existing(edit volume, path)))
      expect outcome(() => :found(existing(edit volume, path))) == plain
      expect outcome(() => :contents(existing_file(edit volume, path).contents)) == match plain {
        :found(Inode { body: :file(contents), .. }) => :contents(contents)
        :found(_) => :refused(:is_a_directory)
        else => plain
      }
    }
  }
}
