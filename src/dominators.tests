import random

fn is_reached_without(edges: [Edge], goal: Node, avoided: Node?) -> Bool {
  if avoided == 0 { return false }
  var reached: List<Node> = [0], done = 0
  while done < reached.size {
    for edge in edges {
      if edge.from == reached[done] and edge.to != avoided { reached.push_unique(edge.to) }
    }

    done += 1
  }

  reached.has(goal)
}

test "the tree agrees with the definition" (seed: u64) {
  var rng = random.new(seed)
  count = rng.between(1, 14)
  edges = List.filled_by(rng.below(3 * count), _ => {
    Edge { from: u32(rng.below(count)), to: u32(rng.below(count)) }
  })

  tree = Tree.new(count, edges, 0)
  for above in u32(0)..u32(count) {
    expect tree.is_reachable(above) == is_reached_without(edges, above, none)
    expect tree.order.count(node => node == above) == Int(tree.is_reachable(above))
    var weight = 0
    for below in u32(0)..u32(count) {
      dominates =
        is_reached_without(edges, below, none) and not is_reached_without(edges, below, above)
      expect tree.dominates(above, below) == dominates
      if dominates {
        expect (tree.order.find(above) else 99) <= (tree.order.find(below) else -1)
      }

      weight += Int(dominates)
    }

    expect tree.weight(above) == weight
  }
}

test "a long chain whose links all lead to one exit" {
  exit = u32(50_000)
  var edges = List<Edge>()
  for from in u32(0)..exit {
    edges.extend([Edge { from, to: from + 1 }, Edge { from, to: exit }])
  }

  tree = Tree.new(exit + 1, edges, 0)
  expect tree.dominates(1, exit - 1) and not tree.dominates(1, exit)
}

test "the check refuses the tree of another graph, if that would mislead" {
  chain = [Edge { from: 0, to: 1 }, Edge { from: 1, to: 2 }]
  tree = Tree.new(4, chain, 0)
  expect tree.fits(chain + [Edge { from: 2, to: 1 }, Edge { from: 3, to: 2 }], 0)
  expect not tree.fits(chain + [Edge { from: 0, to: 2 }], 0)  // This goes around node 1,
  expect not tree.fits(chain + [Edge { from: 2, to: 3 }], 0)  // this reaches a new node,
  expect not tree.fits(chain[..1], 0)                         // and this leaves node 2 cut off.
}
