// A tree of files and folders, in memory. The ship and the shore each have one.

import ./contents { Contents }
import ./tree { is_cut_off_by, is_linked, is_outside, is_tree, rooted_with_same_places }

// A number that's never issued twice. The shore is issuer 0, and each ship has a number of its own.
internal data Stamp { issuer: Size, serial: Size }

// A node is a file or a folder. It keeps its id when it's renamed, and has the same one ashore and
// at sea.
internal type Id = Stamp

// A file gets a new version each time it's edited. A folder's never changes.
internal type Version = Stamp

internal const root = Stamp { issuer: 0, serial: 0 }

internal data Place { folder: Id, name: Text }
internal type Body = file(Contents) | folder(Map<Text, Id>)
internal data Node { place: Place, version: Version, body: Body }

pub type Kind = file | folder
pub data Item { name: Text, kind: Kind }

pub type PathProblem =
  | bad_name
  | missing
  | exists
  | not_a_file
  | not_a_folder
  | not_empty
  | is_root
  | inside_itself
  | out_of_range
  // A file that was written during a fetch was to replace one that the same catch-up changed.
  | changed_by_catch_up

// An operation or a read was refused, and nothing was changed.
pub data PathError { path: Text, problem: PathProblem }

PathError is Shown {
  fn text(self) -> Text {
    reason = match @problem {
      :bad_name => "has . or .. in it"
      :missing => "doesn't exist"
      :exists => "already exists"
      :not_a_file => "is a folder"
      :not_a_folder => "has a file where a folder is needed"
      :not_empty => "isn't empty"
      :is_root => "is the root"
      :inside_itself => "is inside the folder that's being moved"
      :out_of_range => "can't have a negative offset or size, or one over 2^56"
      :changed_by_catch_up => "can't be replaced, since a catch-up changed it"
    }

    "'{@path}' {reason}"
  }
}

pub type Volume { nodes: Map<Id, Node> }

// A node by itself. A folder has no contents, and what's in it is no part of its state.
internal data State { place: Place, version: Version, contents: Contents? }

internal spec fn Volume.state(self, id: Id) -> State? {
  opaque

  node = try @nodes.get(id)
  State { place: node.place, version: node.version, contents: node.contents() }
}

internal spec fn Volume.is_folder(self, id: Id) -> Bool {
  @state(id) is some(node) and node.contents is none
}

internal spec fn Volume.can_hold(self, place: Place) -> Bool {
  @is_folder(place.folder) and is_name(place.name)
}

// Returns the node that a folder lists under a name.
internal spec fn Volume.listed(self, place: Place) -> Id? {
  opaque

  claim result is none or @is_folder(place.folder)

  :folder(children) = (try @nodes.get(place.folder)).body else return none
  try children.get(place.name)
}

// Whether every node but one is as it was in `earlier`.
internal spec fn Volume.only_differs_at(self, earlier: Volume, id: Id) -> Bool {
  every other: Id {
    other == id or identical(@state(other), earlier.state(other))
  }
}

// Whether every node has the place and the bytes that it has in `earlier`.
internal spec fn Volume.only_differs_in_versions(self, earlier: Volume) -> Bool {
  every id: Id { @shows_alike(earlier, id) }
}

// The same, for one node. It may be missing from both.
internal spec fn Volume.shows_alike(self, earlier: Volume, id: Id) -> Bool {
  @state(id)?.place == earlier.state(id)?.place
    and if @state(id)?.contents is some(file) {
      earlier.state(id)?.contents is some(it) and file.is_like(it)
    } else {
      earlier.state(id)?.contents is none
    }
}

// Whether every folder lists what it did in `earlier`.
spec fn Volume.lists_as(self, earlier: Volume) -> Bool {
  every place: Place { @listed(place) == earlier.listed(place) }
}

internal spec fn Volume.is_childless(self, id: Id) -> Bool {
  every place: Place { place.folder != id or @listed(place) is none }
}

internal fn Volume.empty() -> Volume {
  claim is_tree(result)

  top = Node { place: Place { folder: root, name: "" }, version: root, body: :folder(Map()) }
  Volume { nodes: Map.of_pairs([(root, top)]) }
}

// Returns what a file holds now, in constant time. Later edits don't change the result.
pub fn Volume.read(self, path: Str) -> Contents fails PathError {
  :file(contents) = @nodes[@find(path)].body else fail PathError { path, problem: :not_a_file }
  contents
}

// Returns what's in a folder, sorted by name. The root's path is "".
pub fn Volume.list(self, path: Str) -> List<Item> fails PathError {
  :folder(children) = @nodes[@find(path)].body else fail PathError { path, problem: :not_a_folder }
  children
    .map((name, id) => Item { name, kind: @nodes[id].kind() })
    .sorted_by(item => item.name[..])
}

// Returns whether a path is a file or a folder, or none if it's neither.
pub fn Volume.kind(self, path: Str) -> Kind? {
  id = @find(path) catch _ { return none }
  @nodes[id].kind()
}

internal fn is_name(name: Str) -> Bool {
  not name.is_empty() and name != "." and name != ".." and not name.has('/')
}

internal fn Node.kind(self) -> Kind {
  if @body is :file(_) { :file } else { :folder }
}

internal fn Node.contents(self) -> Contents? {
  if @body is :file(contents) { contents } else { none }
}

internal fn Node.state(self) -> State {
  State { place: @place, version: @version, contents: @contents() }
}

internal fn Volume.ids(self) -> List<Id> { @nodes.keys() }

internal fn Volume.states(self) -> Map<Id, State> {
  claim every id: Id { identical(result.get(id), @state(id)) }

  var states = Map<Id, State>()
  for id, node in @nodes { states[id] = node.state() }
  states
}

internal fn Volume.node(self, id: Id) -> read Node? { @nodes.get(id) }

internal fn Volume.existing(self, id: Id) -> read Node { @nodes[id] }

internal fn Volume.occupant(self, place: Place) -> Id? {
  claim result == @listed(place)

  @child(place.folder, place.name)
}

// Returns what's in a folder. For a file or a missing node, that's nothing.
internal fn Volume.children(self, folder: Id) -> List<Id> {
  claim if is_linked(self) {
    every id: Id {
      result.has(id) == (id != root and @state(id)?.place.folder == folder)
    }
  }

  node = @nodes.get(folder) else return []
  :folder(children) = node.body else return []
  prove every name, id in children { @listed(Place { folder, name }) == id }
  children.values()
}

fn Volume.child(self, folder: Id, name: Str) -> Id? {
  :folder(children) = (try @nodes.get(folder)).body else return none
  try children.get(name)
}

internal fn Volume.find(self, path: Str) -> Id fails PathError {
  place = @locate(path) else return root
  @occupant(place) else fail PathError { path, problem: :missing }
}

// Returns the place that a path names, which may be vacant, or none for the root.
internal fn Volume.locate(self, path: Str) -> Place? fails PathError {
  claim if succeeds and result is some(place) and @is_folder(root) { @can_hold(place) }

  var folder = root, last: Str = ""
  for name in path.split('/') {
    if name.is_empty() { continue }
    if not is_name(name) { fail PathError { path, problem: :bad_name } }
    if not last.is_empty() {
      folder = @child(folder, last) else fail PathError { path, problem: :missing }
      if @nodes[folder].body is :file(_) { fail PathError { path, problem: :not_a_folder } }
    }

    last = name
  }

  if last.is_empty() { none } else { Place { folder, name: last } }
}

// Returns an issuer's next stamp. It skips any that a forged change has used as an id.
internal fn Volume.next_stamp(self, issuer: Size, last_serial: Size) -> Stamp {
  claim result.issuer == issuer and result.serial > last_serial and @state(result) is none

  var stamp = Stamp { issuer, serial: last_serial + 1 }
  while @nodes.has(stamp) { stamp.serial += 1 }
  stamp
}

internal fn Volume.path(self, id: Id) -> Text { path_by(id, at => @nodes[at].place) }

// Returns a node's path in the tree that `place_of` describes.
internal fn path_by(id: Id, place_of: fn(Id) -> Place) -> Text {
  var names = List<Text>(), at = id
  while at != root {
    Place { folder, name } = place_of(at)
    names.push(name)
    at = folder
  }

  names.reverse()
  names.join("/")
}

// Whether `id` is `ancestor`, or somewhere below it.
internal fn Volume.is_within(self, id: Id, ancestor: Id) -> Bool {
  claim result != is_outside(self, id, ancestor)

  var at = id
  spec var passed = SpecSet<Id>()
  while at != ancestor {
    invariant every nodes: SpecSet<Id> {
      if is_cut_off_by(self, nodes, ancestor) and nodes.has(id) { nodes.has(at) }
    }

    invariant passed.with_key(at).has(id) and is_cut_off_by(self, passed.with_key(at), at)

    if at == root { return false }
    spec passed = passed.with_key(at)
    at = @nodes[at].place.folder
  }

  true
}

// The methods below leave it to their callers to keep the volume a tree. Several nodes can trade
// places, by detaching them all and then attaching them all.

// Adds a node that isn't attached to its place yet.
internal fn Volume.insert(edit self, id: Id, take node: Node) {
  proved require @state(id) is none
  proved require if node.body is :folder(children) { children.is_empty() }
  claim identical(@state(id), State {
    place: node.place,
    version: node.version,
    contents: node.contents(),
  })

  claim @only_differs_at(old self, id) and @lists_as(old self)

  @nodes[id] = node
}

// Forgets a node that has been detached.
internal fn Volume.discard(edit self, id: Id) {
  proved require @is_childless(id)
  claim @state(id) is none and @only_differs_at(old self, id) and @lists_as(old self)

  @nodes.swap_remove(id)
}

internal fn Volume.attach(edit self, id: Id, place: Place) {
  // A name that's taken is never overwritten.
  proved require @is_folder(place.folder) and @listed(place) is none
  claim (old self).state(id) is some(node) and identical(@state(id), State { ..node, place })
  claim @only_differs_at(old self, id)
  claim every at: Place {
    @listed(at) == if at == place { id } else { (old self).listed(at) }
  }

  @nodes[id].place = place
  :folder(children) = edit @nodes[place.folder].body else panic("a node's parent is a folder")
  if children.put(place.name, id) is not none { panic("a name is vacated before it's reused") }
}

internal fn Volume.detach(edit self, id: Id) {
  claim every other: Id { identical(@state(other), (old self).state(other)) }
  claim every at: Place {
    @listed(at) == if @state(id)?.place == at { none } else { (old self).listed(at) }
  }

  place = copy @nodes[id].place
  :folder(children) = edit @nodes[place.folder].body else panic("a node's parent is a folder")
  children.swap_remove(place.name)
}

internal fn Volume.edit_file(edit self, id: Id, version: Version, change: fn(edit Contents)) {
  claim @only_differs_at(old self, id) and @lists_as(old self)
  claim (old self).state(id) is some(was)
    and @state(id) is some(now)
    and was.contents is not none
    and now.contents is not none
    and now.place == was.place
    and now.version == version
  claim if is_tree(old self) { is_tree(self) }

  edit node = @nodes[id]
  node.version = version
  :file(contents) = edit node.body else panic("only files are edited")
  change(edit contents)
}
