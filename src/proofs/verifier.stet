// Why what the verifier learns from the dominator tree holds on every path through the code.
part of verifier

spec fn has_same_bounds(blocks: [Block], earlier: [Block]) -> Bool {
  blocks.size == earlier.size
    and every id, block in blocks { block == Block { ..earlier[id], incoming: block.incoming } }
}

// An edge is from the root to a function's entry, or from one block to another that it leads to.
spec fn is_edge(program: Program, blocks: [Block], edge: Edge) -> Bool {
  edge.to < blocks.size
    and if edge.from < blocks.size {
      leads_to(program, blocks[edge.from].terminator, blocks[edge.to].header)
    } else {
      is_entry(program, blocks[edge.to])
    }
}

spec fn is_entry(program: Program, block: Block) -> Bool {
  block.header < program.code.size and program.code[block.header].op is :func
}

// The list has each edge out of this block, and the root's edge to it if there's one.
spec fn has_edges_of(
  program: Program,
  blocks: [Block],
  block_ids: [BlockId],
  id: Int,
  edges: [Edge],
) -> Bool {
  0 <= id < blocks.size <= u32.max_value()
    and (not is_entry(program, blocks[id])
      or edges.has(Edge { from: u32(blocks.size), to: u32(id) }))
    and every to in 0..block_ids.size {
      if leads_to(program, blocks[id].terminator, to) {
        edges.has(Edge { from: u32(id), to: block_ids[to] })
      }
    }
}

proof fn body_has_no_edges(program: Program, start: Int, end: Int) {
  require 0 <= start <= end <= program.code.size
  require every at in start..end { program.code[at].op.role is not :terminator }
  decreases end - start
  claim every header: Position {
    edges_into(program, header, end) == edges_into(program, header, start)
  }

  if start < end { body_has_no_edges(program, start, end - 1) }
}

// What the tree's own claims come to, for this program's edges.
spec fn is_tree_of(program: Program, blocks: [Block], block_ids: [BlockId], tree: Tree) -> Bool {
  blocks.size <= u32.max_value() and every id, block in blocks {
    (not is_entry(program, block)
        or every above in 0..blocks.size { above == id or not tree.covers(above, id) })
      and (every to in 0..block_ids.size {
        if leads_to(program, block.terminator, to) {
          tree.is_respected_by(Edge { from: u32(id), to: block_ids[to] })
        }
      })
      and (not tree.has(id) or is_entry(program, block) or any earlier in 0..blocks.size {
        tree.place(earlier) < tree.place(id)
          and leads_to(program, blocks[earlier].terminator, block.header)
      })
  }
}

// The definition is earlier in the use's own block, or in one that's above it in the tree.
spec fn Linked.is_above(self, definition: Int, use: Int) -> Bool {
  @block_ids.get(definition) is some(above)
    and @block_ids.get(use) is some(below)
    and if above == below { definition < use } else { @dominators.covers(above, below) }
}

spec fn Linked.come_before(self, operands: [Operand], use: Int) -> Bool {
  every operand in operands {
    if operand is :value(source) { @is_above(source, use) }
  }
}

spec fn Linked.has_sound_flow(self) -> Bool {
  is_layout(@program.code, @blocks, @block_ids)
    and is_tree_of(@program, @blocks, @block_ids, @dominators)
    and (every id in 0..@blocks.size { @dominators.has(id) })
    and every at in 0..@program.code.size { well_formed.stays_in_function(@program, at) }
}

proof fn checks_are_enough(linked: Linked) {
  spec program = linked.program

  require linked.has_sound_flow() and well_formed.is_in_blocks(program.code)
  require every at in 0..program.code.size {
    well_formed.is_typed(program, at) and linked.come_before(program.operands_at(at), at)
  }

  claim is_well_formed(program)

  prove every at in 0..program.code.size { well_formed.is_reached(program, at) } by {
    has_path(linked, at)
  }

  prove every at in 0..program.code.size { well_formed.uses_defined_values(program, at) } by {
    prove every operand in program.operands_at(at) {
      if operand is :value(source) { well_formed.always_runs_before(program, source, at) }
    } by {
      if operand is :value(source) { is_on_every_path(linked, source, at) }
    }
  }
}

proof fn is_on_every_path(linked: Linked, definition: Int, use: Int) {
  require linked.has_sound_flow() and linked.is_above(definition, use)
  claim well_formed.always_runs_before(linked.program, definition, use)

  prove every path: Path {
    if well_formed.is_path_to(linked.program, path, use) {
      path.steps[..path.steps.size - 1].has(definition)
    }
  } by {
    is_on_path(linked, definition, path, use, path.steps.size - 1)
  }
}

// Going back along a path, each step is still below the definition, until it is the definition.
proof fn is_on_path(linked: Linked, definition: Int, path: Path, use: Int, step: Int) {
  require linked.has_sound_flow() and well_formed.is_path_to(linked.program, path, use)
  require 0 <= step < path.steps.size and linked.is_above(definition, path.steps[step])
  decreases step
  claim path.steps[..step].has(definition)

  if path.steps[step - 1] != definition { is_on_path(linked, definition, path, use, step - 1) }
}

// A path to an instruction comes through the one above, or from a block that's earlier in the tree.
proof fn has_path(linked: Linked, at: Int) {
  require linked.has_sound_flow() and 0 <= at < linked.program.code.size
  decreases (linked.dominators.place(linked.block_ids[at]), at)
  claim well_formed.is_reached(linked.program, at)

  Linked { program, blocks, dominators, block_ids } = linked
  id = block_ids[at]
  if at != blocks[id].header {
    has_path(linked, at - 1)
    goes_on(program, at - 1, at)
  } else if is_entry(program, blocks[id]) {
    prove well_formed.is_path_to(program, Path { steps: [at] }, at)
  } else {
    prove every earlier in 0..blocks.size {
      if dominators.place(earlier) < dominators.place(id)
          and leads_to(program, blocks[earlier].terminator, at) {
        well_formed.is_reached(program, at)
      }
    } by {
      has_path(linked, blocks[earlier].terminator)
    }
  }
}

proof fn goes_on(program: Program, from: Int, to: Int) {
  require well_formed.is_reached(program, from) and leads_to(program, from, to)
  claim well_formed.is_reached(program, to)

  prove every path: Path {
    if well_formed.is_path_to(program, path, from) { well_formed.is_reached(program, to) }
  } by {
    prove well_formed.is_path_to(program, Path { steps: path.steps + [to] }, to)
  }
}
