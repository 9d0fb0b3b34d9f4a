// Checks a tree against its graph in linear time, trusting nothing about how it was made.
part of dominators

// Each edge has to come from under its end's parent, and each node needs one from an earlier node.
fn Tree.fits(self, edges: [Edge], root: Node) -> Bool {
  claim if result { @has_no_shortcut(edges, root) and @is_connected(edges, root) }
  claim if result { @lists_each_once(root) }

  parents = @find_parents() else return false
  if not @is_reachable(root) or @spans[root].first != 0 { return false }
  for place, node in @order {
    if not @is_reachable(node) or @spans[node].first != place { return false }
  }

  var is_entered = List.filled(@spans.size, false)
  for done, edge in edges {
    // No edge so far is a shortcut, and each node that's marked has a way in.
    invariant every earlier in edges[..done] { @is_respected_by(earlier) }
    invariant every node, entered in is_entered {
      if entered {
        any way in edges {
          way.to == node and @has(way.from) and @place(way.from) < @place(node)
        }
      }
    }

    if not @is_reachable(edge.from) or edge.to == root { continue }
    if not @is_reachable(edge.to) { return false }
    (from, to) = (@spans[edge.from].first, @spans[edge.to].first)
    if not parents[to] <= from < @end_of(parents[to]) { return false }
    if from < to { is_entered[edge.to] = true }
  }

  for node, span in @spans {
    if span.size > 0 and node != root and not is_entered[node] { return false }
  }

  true
}

// Where the span of the node at this place in the order ends.
fn Tree.end_of(self, place: Int) -> Int {
  claim result == @end(place)

  place + @spans[@order[place]].size
}

spec fn Tree.end(self, place: Int) -> Int {
  place + if @order.get(place) is some(node) and @has(node) { Int(@spans[node].size) } else { 0 }
}

// Each other span that has this place in it has all of the parent's span too.
spec fn Tree.is_parent(self, parent: Int, place: Int) -> Bool {
  every outer in 0..place {
    if place < @end(outer) {
      outer <= parent < place and @end(place) <= @end(parent) <= @end(outer)
    }
  }
}

// For each place in the order, finds that of the nearest span around it. Returns none unless the
// spans agree with the order, and nest.
fn Tree.find_parents(self) -> List<u32>? {
  claim if result is some(parents) {
    parents.size == @order.size
      and (every node in 0..@spans.size {
        if @has(node) { @place(node) < @order.size and @order[@place(node)] == node }
      })
      and every place, parent in parents { @is_parent(parent, place) }
  }

  for node, span in @spans {
    if span.size > 0 and (span.first >= @order.size or @order[span.first] != node) { return none }
  }

  var parents = List.filled(@order.size, u32(0))
  for place in 1..@order.size {
    invariant every earlier in 0..min(place, parents.size) { @is_parent(parents[earlier], earlier) }

    var parent = u32(place - 1)
    while parent > 0 and @end_of(parent) <= place {
      invariant parent < place
      invariant every outer in parent + 1..place { @end(outer) <= place }

      parent = parents[parent]
    }

    if @end_of(place) > @end_of(parent) { return none }
    parents[place] = parent
  }

  parents
}
