// A tree of keys that's walked a character at a time, so that the caller can choose each step.
pub type Node = Int

pub const root: Node = 0

pub type Trie<T> { edges: Map<(Node, Char), Node> = Map(), values: Map<Node, T> = Map() }

pub fn Trie.new() -> Trie<T> { Trie {} }
pub fn Trie.is_empty(self) -> Bool { @values.is_empty() }

// Returns the node that the characters' keys lead to, and adds any that are missing on the way.
pub fn Trie.add_path(edit self, chars: [Char], key: fn(Char) -> Char) -> Node {
  var node = root
  for c in chars {
    unused = @edges.size + 1
    node = @edges.get_or_insert((node, key(c)), unused)
  }

  node
}

pub fn Trie.next(self, node: Node, c: Char) -> Node? { @edges.get((node, c)) }
pub fn Trie.get(self, node: Node) -> read T? { @values.get(node) }
pub fn Trie.put(edit self, node: Node, take value: T) { @values[node] = value }

pub fn Trie.get_or_insert(edit self, node: Node, take value: T) -> edit T {
  @values.get_or_insert(node, value)
}
