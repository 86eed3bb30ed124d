// The ways to spread a catalog's records over the nodes.
import splitmix
import ./catalog { Catalog }
import ./record { record_words }

pub type Node = u16  // A packet's header has two bytes for one.
pub type NodeCount = Int where 1 <= it <= 1 << 16

pub type Layout =
  | striped    // deal the entries out in turn
  | scattered  // put each entry on a node chosen by a hash
  | blocked    // cut the entries, in the order they were made, into equal runs
  | folders    // keep each folder's entries together, on a node chosen by a hash
  | subtrees   // cut the entries, in depth-first order, into equal runs

// Returns the node that holds each entry.
pub fn Layout.place(self, catalog: Catalog, nodes: NodeCount) -> List<Node> {
  count = catalog.count()
  match self {
    :striped => List.filled_by(count, entry => Node(entry % nodes))
    :scattered => List.filled_by(count, entry => hashed(entry, nodes))
    :blocked => List.filled_by(count, entry => Node(entry * nodes / count))
    :folders => catalog.parents.map(folder => hashed(folder, nodes))
    :subtrees => depth_first_ranks(catalog).map(rank => Node(Int(rank) * nodes / count))
  }
}

fn hashed(entry: Size, nodes: NodeCount) -> Node { Node(splitmix.mix(u64(entry)) % u64(nodes)) }

// Returns each entry's position in a walk that visits a folder and then all that's below it.
fn depth_first_ranks(catalog: Catalog) -> List<u32> {
  count = catalog.count()
  var subtree_sizes = List.filled(count, u32(1))
  for entry in reverse 1..count {
    subtree_sizes[catalog.parents[entry]] += subtree_sizes[entry]
  }

  // `next_ranks` has the rank that each folder will give to its next entry.
  var ranks = List.filled(count, u32(0)), next_ranks = List.filled(count, u32(1))
  for entry in 1..count {
    folder = catalog.parents[entry]
    ranks[entry] = next_ranks[folder]
    next_ranks[folder] += subtree_sizes[entry]
    next_ranks[entry] = ranks[entry] + 1
  }

  ranks
}

// The node that has this word, given what `place` returned. Only proofs use it.
pub spec fn node_holding(holders: [Node], address: Int) -> Node? {
  holders.get(address / record_words - 1)
}
