// A copy-on-write B+tree from bytes to bytes. The table and its indexes are each one of these.
//
// Pages aren't merged, but an empty one is released at once. So no leaf is empty, and each
// operation's page cost is bounded by the height.
import bytes { Bytes }
import ./node
import ./pager { Pager }

pub type Tree {
  pub readonly root: Size = 0,
  pub readonly height: Size = 0,  // An empty tree has no pages, and a height of 0.
  pub readonly entries: Size = 0,
  pub readonly entry_bytes: Size = 0,  // what the leaves' cells take
  pub readonly leaves: Size = 0,
  pub readonly branches: Size = 0,
}

pub Tree is Bytes

pub fn Tree.new() -> Tree { Tree {} }

pub fn Tree.pages(self) -> Size { @leaves + @branches }

pub fn tallest(trees: [Tree]) -> Size { trees.map(tree => tree.height).max() else 0 }

// The most pages that `get`, `seek` or a move of a cursor can cost. A seek may descend twice.
pub fn Tree.read_cost(self) -> Int { 2 * @height }

// The most pages that `put` or `remove` can cost. Each level is read, copied and perhaps split.
pub fn Tree.write_cost(self) -> Int { 3 * @height + 1 }

pub fn Tree.get(self, edit pager: Pager, key: [u8]) -> List<u8>? {
  if @height == 0 { return none }
  var page = @root
  for _ in 1..@height {
    pager.fetch(page)
    branch = pager.bytes(page)
    page = node.child(branch, node.branch_for(branch, key))
  }

  pager.fetch(page)
  leaf = pager.bytes(page)
  index = node.position(leaf, key)
  if node.has_at(leaf, index, key) { copy node.value(leaf, index) } else { none }
}

// Estimates the share of the entries that come before the key, as if each subtree of a branch were
// the same size.
fn Tree.share_before(self, edit pager: Pager, key: [u8]) -> F64 {
  var page = @root, before = 0.0, share = 1.0
  for level in reverse 1..=@height {
    pager.fetch(page)
    cells = pager.bytes(page)
    index = if level > 1 { node.branch_for(cells, key) } else { node.position(cells, key) }
    share /= F64(node.count(cells))
    before += share * F64(index)
    if level > 1 { page = node.child(cells, index) }
  }

  before
}

// Estimates the share of the entries from `low` up to `high`, or to the end. Costs `read_cost`.
pub fn Tree.share_between(self, edit pager: Pager, low: [u8], high: [u8]?) -> F64 {
  end = if high is some(key) { @share_before(edit pager, key) } else { 1.0 }
  max(end - @share_before(edit pager, low), 0.0)
}

// A new page that its parent has yet to point to.
type Sibling { first_key: List<u8>, page: Size }

// Adds an entry, or replaces its value with one of the same size.
pub fn Tree.put(edit self, edit pager: Pager, key: [u8], value: [u8]) {
  if @height == 0 {
    @root = pager.add(node.empty(pager.page_size))
    @height = 1
    @leaves = 1
  }

  @root = pager.make_writable(@root)
  sibling = @put_under(edit pager, @root, @height, key, value) else return
  var root = node.empty(pager.page_size)
  _ = node.insert(edit root, 0, [], node.child_value(@root))
  _ = node.insert(edit root, 1, sibling.first_key, node.child_value(sibling.page))
  @root = pager.add(root)
  @height += 1
  @branches += 1
}

fn Tree.put_under(
  edit self,
  edit pager: Pager,
  page: Size,
  level: Int,
  key: [u8],
  value: [u8],
) -> Sibling? {
  if level > 1 {
    (index, child) = writable_child(edit pager, page, key)
    below = try @put_under(edit pager, child, level - 1, key, value)
    child_value = node.child_value(below.page)
    right = try node.insert(edit pager.edit_bytes(page), index + 1, below.first_key, child_value)
    @branches += 1
    return add_sibling(edit pager, right)
  }

  edit leaf = pager.edit_bytes(page)
  index = node.position(leaf, key)
  if node.has_at(leaf, index, key) {
    node.overwrite(edit leaf, index, value)
    return none
  }

  @entries += 1
  @entry_bytes += node.cell_overhead + key.size + value.size
  right = try node.insert(edit leaf, index, key, value)
  @leaves += 1
  add_sibling(edit pager, right)
}

fn add_sibling(edit pager: Pager, take right: List<u8>) -> Sibling {
  first_key = copy node.key(right, 0)
  Sibling { first_key, page: pager.add(right) }
}

// Makes the child that the key belongs under writable, and returns its index and its page.
fn writable_child(edit pager: Pager, page: Size, key: [u8]) -> (Int, Size) {
  branch = pager.bytes(page)
  index = node.branch_for(branch, key)
  old_child = node.child(branch, index)
  child = pager.make_writable(old_child)
  if child != old_child {
    node.overwrite(edit pager.edit_bytes(page), index, node.child_value(child))
  }

  (index, child)
}

// The key has to be in the tree.
pub fn Tree.remove(edit self, edit pager: Pager, key: [u8]) {
  require @height > 0

  @root = pager.make_writable(@root)
  if @remove_under(edit pager, @root, @height, key) { @height = 0 }

  // A root with one child gives way to it.
  while @height > 1 {
    pager.fetch(@root)
    if node.count(pager.bytes(@root)) > 1 { break }
    child = node.child(pager.bytes(@root), 0)
    pager.release(@root)
    @root = child
    @height -= 1
    @branches -= 1
  }
}

// Returns true if that emptied the page, which has then been released.
fn Tree.remove_under(edit self, edit pager: Pager, page: Size, level: Int, key: [u8]) -> Bool {
  if level > 1 {
    (index, child) = writable_child(edit pager, page, key)
    if not @remove_under(edit pager, child, level - 1, key) { return false }
    node.remove(edit pager.edit_bytes(page), index)
  } else {
    edit leaf = pager.edit_bytes(page)
    index = node.position(leaf, key)
    if not node.has_at(leaf, index, key) { panic("the key to remove is in the tree") }
    @entries -= 1
    @entry_bytes -= node.cell_size(leaf, index)
    node.remove(edit leaf, index)
  }

  if node.count(pager.bytes(page)) > 0 { return false }
  pager.release(page)
  if level > 1 { @branches -= 1 } else { @leaves -= 1 }
  true
}

// Reads a tree's entries in order. It has its own copy of a leaf, so the pager is free meanwhile.
pub type Cursor {
  leaf: List<u8> = [],  // This is empty once the entries have run out.
  index: Int = 0,
  next_leaf_key: List<u8>? = none,
}

pub fn Cursor.at_end() -> Cursor { Cursor {} }

// Returns a cursor at the first entry whose key is `key` or later.
pub fn Tree.seek(self, edit pager: Pager, key: [u8]) -> Cursor {
  if @height == 0 { return Cursor.at_end() }
  var page = @root, next_leaf_key: List<u8>? = none
  for _ in 1..@height {
    pager.fetch(page)
    branch = pager.bytes(page)
    index = node.branch_for(branch, key)
    if index + 1 < node.count(branch) { next_leaf_key = copy node.key(branch, index + 1) }
    page = node.child(branch, index)
  }

  pager.fetch(page)
  leaf = pager.bytes(page)
  index = node.position(leaf, key)
  if index < node.count(leaf) { return Cursor { leaf, index, next_leaf_key } }
  if next_leaf_key is some(next) { @seek(edit pager, next) } else { Cursor.at_end() }
}

pub fn Cursor.is_done(self) -> Bool { @leaf.is_empty() }

pub fn Cursor.key(self) -> [u8] { node.key(@leaf, @index) }

pub fn Cursor.value(self) -> [u8] { node.value(@leaf, @index) }

pub fn Cursor.advance(edit self, tree: Tree, edit pager: Pager) {
  @index += 1
  if @index < node.count(@leaf) { return }
  self = if @next_leaf_key is some(next) { tree.seek(edit pager, next) } else { Cursor.at_end() }
}

// Moves on to the first entry whose key is `key` or later, without reading the leaves between.
pub fn Cursor.skip_to(edit self, tree: Tree, edit pager: Pager, key: [u8]) {
  if @is_done() or not @key().less(key) { return }
  @index = node.position(@leaf, key)
  if @index == node.count(@leaf) { self = tree.seek(edit pager, key) }
}

pub data Subtree { page: Size, height: Size }

pub fn Tree.whole(self) -> Subtree? {
  if @height == 0 { none } else { Subtree { page: @root, height: @height } }
}

// Costs one page for a branch, and nothing for a leaf.
pub fn Subtree.children(self, edit pager: Pager) -> List<Subtree> {
  if @height <= 1 { return [] }
  pager.fetch(@page)
  branch = pager.bytes(@page)
  List.filled_by(node.count(branch), at => Subtree {
    page: node.child(branch, at),
    height: @height - 1,
  })
}
