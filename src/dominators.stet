// One node of a graph dominates another if every path from the root to the other goes through it.
//
// This is Lengauer and Tarjan's algorithm, with loops in place of recursion. The simpler iterative
// one takes quadratic time on a long chain of tests that all leave by one block, which is common.
// Its steps aren't proved. Instead, each tree goes through a linear check, which is.
part dominators_check

pub type Node = u32
pub data Edge { from: Node, to: Node }

const nowhere = u32.max_value()

// The nodes that one dominates are the `size` nodes of the tree's order from `first` on.
data Span { first: u32, size: u32 }

pub type Tree {
  // The nodes that can be reached, each after all those that dominate it.
  pub readonly order: List<Node>,
  spans: List<Span>,
}

pub fn Tree.is_reachable(self, node: Node) -> Bool {
  claim result == @has(node)

  @spans[node].size > 0
}

// How many nodes this one dominates, counting itself.
pub fn Tree.weight(self, node: Node) -> Int { @spans[node].size }

// A node dominates itself. This is false if either node can't be reached.
pub fn Tree.dominates(self, above: Node, below: Node) -> Bool {
  claim result == @covers(above, below)

  Span { first, size } = @spans[above]
  @is_reachable(below) and first <= @spans[below].first < first + size
}

pub spec fn Tree.has(self, node: Int) -> Bool { 0 <= node < @spans.size and @spans[node].size > 0 }

pub spec fn Tree.place(self, node: Int) -> Int {
  if @has(node) { @spans[node].first } else { 0 }
}

pub spec fn Tree.covers(self, above: Int, below: Int) -> Bool {
  @has(above)
    and @has(below)
    and @place(above) <= @place(below) < @place(above) + @spans[above].size
}

// `order` has the root, and then each other node once, at its place.
pub spec fn Tree.lists_each_once(self, root: Int) -> Bool {
  @has(root)
    and @place(root) == 0
    and (every node in 0..@spans.size {
      not @has(node) or (@place(node) < @order.size and @order[@place(node)] == node)
    })
    and every place, node in @order { @has(node) and @place(node) == place }
}

// Nothing else is above the root, and an edge can only come under a node by leading to that node.
// So every path from the root to a node goes through all that are above it.
pub spec fn Tree.has_no_shortcut(self, edges: [Edge], root: Node) -> Bool {
  @has(root)
    and (every above: Node { above == root or not @covers(above, root) })
    and every edge in edges { @is_respected_by(edge) }
}

pub spec fn Tree.is_respected_by(self, edge: Edge) -> Bool {
  if @has(edge.from) {
    @has(edge.to) and every above: Node {
      if above != edge.to and @covers(above, edge.to) { @covers(above, edge.from) }
    }
  }
}

// An edge leads to each node from an earlier one, so there's a path to it from the root.
pub spec fn Tree.is_connected(self, edges: [Edge], root: Node) -> Bool {
  every node: Node {
    if @has(node) and node != root {
      any edge in edges {
        edge.to == node and @has(edge.from) and @place(edge.from) < @place(node)
      }
    }
  }
}

// A linked list of edges for each node.
type Links { first: List<u32>, next: List<u32> }

fn Links.new(node_count: Int, edges: [Edge], owner: fn(Edge) -> Node) -> Links {
  var first = List.filled(node_count, nowhere), next = List.filled(edges.size, nowhere)
  for index, edge in reverse edges { next[index] = replace(edit first[owner(edge)], u32(index)) }
  Links { first, next }
}

// A node that the depth-first search has reached. Visits refer to each other by rank, which is the
// order that they were made in.
data Visit { node: Node, parent: u32, semidominator: u32, dominator: u32 = 0 }

pub fn Tree.new(node_count: Int, edges: [Edge], root: Node) -> Tree {
  claim result.has_no_shortcut(edges, root) and result.is_connected(edges, root)
  claim result.lists_each_once(root)

  tree = propose(node_count, edges, root)
  if not tree.fits(edges, root) { panic("the dominators don't fit the graph") }
  tree
}

fn propose(node_count: Int, edges: [Edge], root: Node) -> Tree {
  var ranks = List.filled(node_count, nowhere)
  var visits = search(edges, root, edit ranks)
  find_dominators(edges, ranks, edit visits)

  var spans = List.filled(node_count, Span { first: 0, size: 0 })
  for rank, visit in reverse visits {
    spans[visit.node].size += 1
    if rank > 0 {
      spans[visits[visit.dominator].node].size += spans[visit.node].size
    }
  }

  var order = List.filled(visits.size, root), next_free = List.filled(visits.size, u32(1))
  for rank in 1..visits.size {
    Visit { node, dominator, .. } = visits[rank]
    first = next_free[dominator]
    next_free[dominator] += spans[node].size
    next_free[rank] = first + 1
    spans[node].first = first
    order[first] = node
  }

  Tree { order, spans }
}

fn search(edges: [Edge], root: Node, edit ranks: [u32]) -> List<Visit> {
  var untried = Links.new(ranks.size, edges, edge => edge.from)
  var visits: List<Visit> = [Visit { node: root, parent: nowhere, semidominator: 0 }]
  ranks[root] = 0
  var current = u32(0)
  while current != nowhere {
    edit index = untried.first[visits[current].node]
    if index == nowhere {
      current = visits[current].parent
      continue
    }

    node = edges[index].to
    index = untried.next[index]
    if ranks[node] != nowhere { continue }
    ranks[node] = u32(visits.size)
    visits.push(Visit { node, parent: current, semidominator: ranks[node] })
    current = ranks[node]
  }

  visits
}

fn find_dominators(edges: [Edge], ranks: [u32], edit visits: [Visit]) {
  incoming = Links.new(ranks.size, edges, edge => edge.to)
  var forest = Forest.new(visits.size)

  // Each visit waits in its semidominator's list until all that's between them is in the forest.
  var waiting = List.filled(visits.size, nowhere), next_waiting = List.filled(visits.size, nowhere)
  for rank in reverse 1..visits.size {
    var index = incoming.first[visits[rank].node]
    while index != nowhere {
      source = ranks[edges[index].from]
      if source != nowhere {
        offer = visits[forest.best_above(source, visits)].semidominator
        visits[rank].semidominator = min(visits[rank].semidominator, offer)
      }

      index = incoming.next[index]
    }

    Visit { parent, semidominator, .. } = visits[rank]
    next_waiting[rank] = replace(edit waiting[semidominator], u32(rank))
    forest.ancestors[rank] = parent
    var waiter = replace(edit waiting[parent], nowhere)
    while waiter != nowhere {
      best = forest.best_above(waiter, visits)
      visits[waiter].dominator = if visits[best].semidominator < parent { best } else { parent }
      waiter = next_waiting[waiter]
    }
  }

  for rank in 1..visits.size {
    Visit { dominator, semidominator, .. } = visits[rank]
    if dominator != semidominator { visits[rank].dominator = visits[dominator].dominator }
  }
}

// The part of the search tree that has been handled, with its paths shortened as they're used.
type Forest { ancestors: List<u32>, best: List<u32>, path: List<u32> = [] }

fn Forest.new(size: Int) -> Forest {
  Forest { ancestors: List.filled(size, nowhere), best: List.filled_by(size, rank => u32(rank)) }
}

// Returns the visit with the earliest semidominator, from this one up to just below its root.
fn Forest.best_above(edit self, rank: u32, visits: [Visit]) -> u32 {
  var top = rank
  while @ancestors[top] != nowhere and @ancestors[@ancestors[top]] != nowhere {
    @path.push(top)
    top = @ancestors[top]
  }

  while @path.pop() is some(below) {
    above = @ancestors[below]
    if visits[@best[above]].semidominator < visits[@best[below]].semidominator {
      @best[below] = @best[above]
    }

    @ancestors[below] = @ancestors[above]
  }

  @best[rank]
}
