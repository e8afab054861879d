// Trees that are no longer needed, whose pages are released a few at a time.
import bytes { Bytes }
import ./pager { Pager }
import ./tree { Subtree, Tree }

pub type Debris { pub readonly subtrees: List<Subtree> = [] }

pub Debris is Bytes

pub fn Debris.new() -> Debris { Debris {} }

pub fn Debris.add(edit self, tree: Tree) {
  if tree.whole() is some(subtree) { @subtrees.push(subtree) }
}

// Releases pages while the pager has room, and returns true once they've all gone. Only the
// branches have to be read.
pub fn Debris.clear(edit self, edit pager: Pager) -> Bool {
  while @subtrees.last() is some(subtree) {
    if subtree.height > 1 and not pager.has_room(1) { return false }
    _ = @subtrees.pop()
    @subtrees.append(subtree.children(edit pager))
    pager.release(subtree.page)
    pager.trim_cache()
  }

  true
}
