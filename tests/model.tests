// What the file system should hold, and what a power cut may leave of it, in plain terms.

import ../spool { Error }
import ./audit { Audit }

pub type Call =
  | create(Text, List<u8>)
  | make_directory(Text)
  | append(Text, List<u8>)
  | shorten(Text, Size)
  | delete(Text)
  | rename(Text, Text)
  | cross_post(Text, List<Text>)
  | withdraw(Text)

// `versions` and `names` are all that the file has had since the last sync. A name is a whole path.
data File { contents: List<u8>, versions: List<List<u8>>, names: Set<Text>, was_synced: Bool }

pub type Node = file(Int) | directory

pub type Model {
  pub readonly paths: Map<Text, Node> = Map(),
  files: List<File> = [],
  // The paths that have been there ever since the last sync, and what each has led to.
  steady: Map<Text, List<Node>> = Map(),
}

// Takes whatever a disk holds as synced.
pub fn Model.of(found: Audit) -> Model {
  var model = Model {}, ids = Map<Int, Int>()
  for path, item in found.items {
    model.paths[path] = match item.contents {
      some(contents) => :file(ids.get_or_insert_by(item.inode, () => model.add_file(contents)))
      none => :directory
    }
  }

  model.sync()
  model
}

pub fn Model.contents(self, path: Str) -> List<u8>? {
  if @paths.get(path) is some(:file(id)) { @files[id].contents } else { none }
}

// All the paths that lead to the same file as this one, in order.
pub fn Model.all_names(self, path: Str) -> List<Text> {
  file = @paths[path]
  @paths.filter_map((other, node) => if node == file { some(other) } else { none }).sorted()
}

// Why a call should be refused, apart from a lack of space.
pub fn Model.refusal(self, call: Call) -> Error? {
  match call {
    :create(path, _) | :make_directory(path) => {
      if @paths.has(path) { :already_exists } else { @bad_parent(path) }
    }
    :append(path, _) | :shorten(path, _) | :withdraw(path) => @unreadable(path)
    :cross_post(path, new_paths) => @unreadable(path) else @first_bad_path(new_paths)
    :rename(source, destination) => @rename_refusal(source, destination)
    :delete(path) => {
      if @paths.any((other, _) => other.starts_with("{path}/")) {
        :not_empty
      } else {
        @missing(path)
      }
    }
  }
}

pub fn Model.apply(edit self, call: Call) {
  match call {
    :create(path, contents) => @bind(path, :file(@add_file(contents)))
    :make_directory(path) => @bind(path, :directory)
    :append(path, bytes) => if @paths[path] is :file(id) {
      @files[id].contents.extend(bytes)
      @files[id].versions.push(@files[id].contents)
    }
    :shorten(path, size) => if @paths[path] is :file(id) {
      @files[id].contents.truncate(size)
      @files[id].versions.push(@files[id].contents)
    }
    :cross_post(path, new_paths) => for new_path in new_paths { @bind(new_path, @paths[path]) }
    :delete(path) => @unbind(path)
    :withdraw(path) => for name in @all_names(path) { @unbind(name) }
    :rename(source, destination) => if source != destination { @rename(source, destination) }
  }
}

pub fn Model.sync(edit self) {
  for edit file in @files {
    file = File { ..file, versions: [file.contents], names: Set(), was_synced: true }
  }

  @steady.clear()
  for path, node in copy @paths {
    @steady[path] = []
    @bind(path, node)
  }
}

pub fn Model.expect_exactly(self, found: Audit) {
  expect found.items.keys().sorted() == @paths.keys().sorted()
  for path, item in found.items { expect item.contents == @contents(path) }
}

pub fn Model.expect_after_crash(self, found: Audit) {
  // No file holds anything but what was written to it, or is at a path that it hasn't had since the
  // last sync.
  for path, item in found.items {
    expect item.contents is none or @files.any(file => file.could_be(path, item.contents))
  }

  // What was synced, and has had a name ever since, is somewhere.
  for _, node in @paths {
    if node is :file(id) and @files[id].was_synced {
      expect found.items.any((path, item) => @files[id].could_be(path, item.contents))
    }
  }

  // And if it wasn't moved, it's where it was.
  for path, nodes in @steady {
    expect found.items.has(path)
    expect nodes.any(node => match node {
      :file(id) => @files[id].could_be(path, found.items[path].contents)
      :directory => found.items[path].contents is none
    })
  }
}

fn File.could_be(self, path: Str, contents: List<u8>?) -> Bool {
  contents is some(bytes) and @versions.has(bytes) and @names.has(path)
}

fn Model.unreadable(self, path: Str) -> Error? {
  if @paths.get(path) == :directory { :is_a_directory } else { @missing(path) }
}

fn Model.first_bad_path(self, new_paths: [Text]) -> Error? {
  for at, path in new_paths {
    if @paths.has(path) or new_paths[..at].has(path) { return :already_exists }
    if @bad_parent(path) is some(error) { return error }
  }

  none
}

fn Model.rename_refusal(self, source: Str, destination: Str) -> Error? {
  if (@missing(source) else @bad_parent(destination)) is some(error) { return error }
  if source == destination { return none }
  if destination.starts_with("{source}/") { return :into_itself }
  taken = try @paths.get(destination)
  if @paths[source] == :directory { return :already_exists }
  if taken == :directory { :is_a_directory } else { none }
}

fn Model.rename(edit self, source: Str, destination: Str) {
  for path, node in copy @paths {
    if path == source or path.starts_with("{source}/") {
      @bind(destination + path[source.size..], node)
      @unbind(path)
    }
  }
}

fn Model.add_file(edit self, contents: [u8]) -> Int {
  @files.push(File { contents, versions: [contents], names: Set(), was_synced: false })
  @files.size - 1
}

fn Model.bind(edit self, path: Str, node: Node) {
  @paths[path] = node
  if node is :file(id) { @files[id].names.add(path) }
  if edit @steady.get(path) is some(nodes) { nodes.push(node) }
}

fn Model.unbind(edit self, path: Str) {
  @paths.swap_remove(path)
  @steady.swap_remove(path)
}

fn Model.missing(self, path: Str) -> Error? {
  if @paths.has(path) { none } else { @bad_parent(path) else Error.not_found }
}

fn Model.bad_parent(self, path: Str) -> Error? {
  parent = path.cut_last('/').0
  if parent.is_empty() { return none }
  if @paths.get(parent) is some(:file(_)) { :not_a_directory } else { @missing(parent) }
}
