// A plain file system to compare against: a table of whole paths, which performs every operation in
// full. It uses none of the package's logic.

import logbook { Operation, PathError, Ship, Volume }
import random

pub type Entry = file(List<u8>) | folder
pub type Tree = Map<Text, Entry>

// An Operation that owns its paths and bytes, so that tests can keep lists of them.
pub type Act =
  | make_folder(Text)
  | save(Text, List<u8>)
  | write(Text, Int, List<u8>)
  | resize(Text, Int)
  | copy(Text, Text)
  | rename(Text, Text)
  | remove(Text)

pub fn operation(act: Act) -> Operation {
  match act {
    :make_folder(path) => :make_folder(path)
    :save(path, bytes) => :save(path, bytes)
    :write(path, offset, bytes) => :write(path, offset, bytes)
    :resize(path, size) => :resize(path, size)
    :copy(from, to) => :copy(from, to)
    :rename(from, to) => :rename(from, to)
    :remove(path) => :remove(path)
  }
}

// Does something at sea. If it's refused because of a catch-up, the user writes the file again,
// with the same bytes, and tries once more.
pub fn insist(edit ship: Ship, act: Act) {
  ship.apply(operation(act)) catch PathError { problem: :changed_by_catch_up, .. } {
    :rename(from, _) = act else panic("only a rename is refused for that")
    ship.apply(:copy(from, from))
    ship.apply(operation(act))
  }
}

pub fn is_below(path: Str, folder: Str) -> Bool { path.starts_with("{folder}/") }

fn has_parent(tree: Tree, path: Str) -> Bool {
  (parent, name) = path.cut_last('/')
  name is none or tree.get(parent) is some(:folder)
}

// Returns false, and changes nothing, if the operation isn't allowed.
pub fn perform(edit tree: Tree, act: Act) -> Bool {
  match act {
    :make_folder(path) => {
      if not has_parent(tree, path) or tree.has(path) { return false }
      tree[path] = :folder
    }
    :save(path, bytes) => {
      if not has_parent(tree, path) or tree.get(path) is some(:folder) { return false }
      tree[path] = :file(bytes)
    }
    :write(path, offset, bytes) => {
      some(:file(file)) = edit tree.get(path) else return false
      for i, byte in bytes {
        file.grow_to(offset + i + 1, 0)
        file[offset + i] = byte
      }
    }
    :resize(path, size) => {
      some(:file(file)) = edit tree.get(path) else return false
      file.truncate(size)
      file.grow_to(size, 0)
    }
    :copy(from, to) => {
      some(:file(bytes)) = tree.get(from) else return false
      return perform(edit tree, :save(to, bytes))
    }
    :rename(from, to) => {
      if not tree.has(from) or not has_parent(tree, to) or is_below(to, from) { return false }
      if from == to { return true }
      if tree.has(to) and (tree[to] is :folder or tree[from] is :folder) { return false }
      for path in tree.keys().filter(path => path == from or is_below(path, from)) {
        entry = tree.swap_remove(path) else panic("it was just listed")
        tree["{to}{path[from.size..]}"] = entry
      }
    }
    :remove(path) => {
      if not tree.has(path) or tree.any((other, _) => is_below(other, path)) { return false }
      tree.swap_remove(path)
    }
  }

  true
}

pub fn tree_of(volume: Volume) -> Tree {
  var tree = Tree(), folders: List<Text> = [""]
  while folders.pop() is some(folder) {
    for item in volume.list(folder) {
      path = "{folder}{item.name}"
      tree[path] = if item.kind is :file { :file(volume.read(path).bytes()) } else { :folder }
      if item.kind is :folder { folders.push("{path}/") }
    }
  }

  tree
}

// Returns an operation that's usually allowed. There are few names, so they often collide.
pub fn random_act(edit rng: random.Rng, tree: Tree, may_copy: Bool = true) -> Act {
  folders = tree.filter_map((path, entry) => if entry is :folder { "{path}/" } else { none })
  folder = if rng.chance(0.3) { "" } else { rng.choice(folders) else "" }
  target = "{folder}{["a", "b", "c"][rng.below(3)]}"
  source = rng.choice(tree.keys()) else target
  bytes = rng.bytes(rng.below(60))
  match rng.below(if may_copy { 13 } else { 12 }) {
    0 | 1 => :make_folder(target)
    2 | 3 => :save(target, bytes)
    4 | 5 => :write(source, rng.below(80), bytes)
    6 => :resize(source, rng.below(80))
    7..=9 => :rename(source, target)
    10 | 11 => :remove(source)
    else => :copy(source, target)
  }
}

// Returns some operations that are allowed, and performs them on the tree.
pub fn random_acts(edit rng: random.Rng, edit tree: Tree, tries: Int) -> List<Act> {
  var acts = List<Act>()
  for _ in 0..tries {
    act = random_act(edit rng, tree)
    if perform(edit tree, act) { acts.push(act) }
  }

  acts
}

// Returns the same operation, with its paths inside a folder.
pub fn Act.inside(self, folder: Str) -> Act {
  match self {
    :make_folder(path) => :make_folder("{folder}/{path}")
    :save(path, bytes) => :save("{folder}/{path}", bytes)
    :write(path, offset, bytes) => :write("{folder}/{path}", offset, bytes)
    :resize(path, size) => :resize("{folder}/{path}", size)
    :copy(from, to) => :copy("{folder}/{from}", "{folder}/{to}")
    :rename(from, to) => :rename("{folder}/{from}", "{folder}/{to}")
    :remove(path) => :remove("{folder}/{path}")
  }
}

// Returns what the tree's files hold, wherever they are.
pub fn files_of(tree: Tree) -> Set<List<u8>> {
  Set.of(tree.filter_map((_, entry) => if entry is :file(bytes) { bytes } else { none }))
}
