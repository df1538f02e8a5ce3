// A binary tree of maximums over a row of bytes, which finds a byte that's large enough without
// looking at the others.

// Node 1 is the root, node n's children are 2n and 2n + 1, and the leaves begin at node `width`.
pub type MaxTree { pub readonly width: Size, nodes: List<u8> }
  where width >= 1 and nodes.size == 2 * width
  claim every node in 1..@width { is_maximum(@nodes, node) }

spec fn is_maximum(nodes: [u8], node: Int) -> Bool {
  require 0 <= node and 2 * node + 1 < nodes.size

  nodes[node] == max(nodes[2 * node], nodes[2 * node + 1])
}

pub fn MaxTree.leaf(self, index: Size) -> u8 {
  require index < @width

  @nodes[@width + index]
}

// Builds a tree on these leaves, with zeros after them up to a power of two.
pub fn MaxTree.of(leaves: [u8]) -> MaxTree {
  claim result.width >= leaves.size
  claim every i in 0..result.width {
    result.leaf(i) == if i < leaves.size { leaves[i] } else { 0 }
  }

  var width = 1
  while width < leaves.size { width *= 2 }

  var nodes = List.filled(2 * width, u8(0))
  nodes[width..width + leaves.size].copy_from(leaves)
  for node in reverse 1..width { nodes[node] = max(nodes[2 * node], nodes[2 * node + 1]) }

  MaxTree { width, nodes }
}

pub fn MaxTree.set(edit self, index: Size, value: u8) {
  require index < @width
  claim @width == old @width
  claim every i in 0..@width {
    @leaf(i) == if i == index { value } else { (old self).leaf(i) }
  }

  @nodes[@width + index] = value
  var node = (@width + index) / 2
  while node >= 1 {
    // Only this node can be out of date.
    invariant every other in 1..@width { other == node or is_maximum(@nodes, other) }

    @nodes[node] = max(@nodes[2 * node], @nodes[2 * node + 1])
    node /= 2
  }
}

// Returns the first leaf that's at least `wanted`.
pub fn MaxTree.find(self, wanted: u8) -> Size? {
  claim if result is some(index) {
    index < @width and @leaf(index) >= wanted
  } else {
    every i in 0..@width { @leaf(i) < wanted }
  }

  if @nodes[1] < wanted {
    prove every node in 1..2 * @width { @nodes[node] <= @nodes[1] }
    return none
  }

  var node = 1
  while node < @width {
    node = if @nodes[2 * node] >= wanted { 2 * node } else { 2 * node + 1 }
  }

  node - @width
}

test "a search finds the first leaf that a scan would" (
  start: List<u8>,
  changes: List<(u8, u8)>,
  wanted: u8,
) {
  var tree = MaxTree.of(start), leaves = copy start
  leaves.grow_to(tree.width, 0)
  expect tree.find(wanted) == leaves.find_where(leaf => leaf >= wanted)

  for (place, value) in changes {
    index = Int(place) % leaves.size
    tree.set(index, value)
    leaves[index] = value
    expect tree.find(wanted) == leaves.find_where(leaf => leaf >= wanted)
  }
}
