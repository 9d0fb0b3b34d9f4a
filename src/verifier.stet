// Decides whether a program is well formed, and keeps what it learned about its control flow.
part proofs/verifier

import ./bytecode { Instruction, Op, Operand, Position, Program, Type }
import ./dominators { Edge, Tree }
import ./well_formed { Path, edges_into, function_of, is_well_formed, leads_to }

pub table Problem  | message: Str {
  outside_function | "isn't in a function"
  after_terminator | "comes after the end of its block"
  unterminated     | "is the last of its block, but isn't a jump, a branch or a ret"
  late_parameter   | "doesn't follow a header"
  unreachable      | "can't be reached"
  operand_count    | "has the wrong number of operands"
  bad_target       | "has a missing or misplaced target"
  result_type      | "has the wrong result type"
  operand_type     | "has an operand of the wrong type"
  missing_value    | "uses a value that doesn't exist"
  foreign_value    | "uses a value from another function"
  undominated      | "uses a value that isn't defined on every path to it"
}

pub data Defect { at: Int, op: Op, problem: Problem }

pub fn describe(op: Op, problem: Problem) -> Text { "'{op.mnemonic}' {problem.message}" }

pub type BlockId = u32

// `incoming` counts the edges that lead to the block.
pub data Block { header: Position, terminator: Position, function: Position, incoming: u32 = 0 }

pub type Verified {
  pub readonly program: Program,
  pub readonly blocks: List<Block>,
  // Its nodes are the blocks, and then a root that leads to each function's entry.
  pub readonly dominators: Tree,
  block_ids: List<BlockId>,
}
  // The passes and the cuts take only a Verified, so they never see a program that's ill formed.
  claim is_well_formed(@program)
  claim is_layout(@program.code, @blocks, @block_ids)
  claim counts_edges(@program, @blocks, @program.code.size)

  // `dominance_order` has each block once, and a value's definition comes before its uses there.
  claim @dominators.lists_each_once(@blocks.size)
    and every id in 0..@blocks.size { @dominators.has(id) }
  claim every use in 0..@program.code.size {
    every operand in @program.operands_at(use) {
      if operand is :value(source) {
        source < @program.code.size and @is_listed_before(source, @place_of(use), use)
      }
    }
  }

// Where an instruction's block is in the dominators' order.
pub spec fn Verified.place_of(self, at: Int) -> Int { @dominators.place(@id_at(at)) }

// The instruction is in a block before the one at this place, or in that one and before `end`.
pub spec fn Verified.is_listed_before(self, at: Int, place: Int, end: Int) -> Bool {
  @place_of(at) < place or (@place_of(at) == place and at < end)
}

// A program whose blocks have been found and linked, but whose instructions aren't checked yet.
type Linked { program: Program, blocks: List<Block>, dominators: Tree, block_ids: List<BlockId> }

pub fn verify(take program: Program) -> Verified fails Defect {
  claim if succeeds { result.program == old program }

  var (blocks, block_ids) = find_blocks(program)
  dominators = link_blocks(program, block_ids, edit blocks)
  var linked = Linked { program, blocks, dominators, block_ids }
  linked.check_blocks()
  proof checks_are_enough(linked)
  Verified {
    program: take linked.program,
    blocks: take linked.blocks,
    dominators: take linked.dominators,
    block_ids: take linked.block_ids,
  }
}

pub fn Verified.block_id(self, at: Int) -> BlockId { @block_ids[at] }

pub spec fn Verified.id_at(self, at: Int) -> Int { @block_ids.get(at) else 0 }

pub fn Verified.block_at(self, at: Int) -> Block { @blocks[@block_ids[at]] }

// Lists the blocks so that each value's definition comes before its uses.
pub fn Verified.dominance_order(self) -> [BlockId] { @dominators.order[1..] }

// Whether `definition` runs before `use` on every path to it.
pub fn Verified.precedes(self, definition: Int, use: Int) -> Bool {
  precedes(@block_ids, @dominators, definition, use)
}

fn precedes(block_ids: [BlockId], dominators: Tree, definition: Int, use: Int) -> Bool {
  (above, below) = (block_ids[definition], block_ids[use])
  if above == below { definition < use } else { dominators.dominates(above, below) }
}

// The blocks cover the code in order, and each instruction has its own block's id.
pub spec fn is_layout(code: [Instruction], blocks: [Block], block_ids: [BlockId]) -> Bool {
  block_ids.size == code.size
    and covered(blocks, blocks.size) == code.size
    and (every id, block in blocks {
      block.header == covered(blocks, id) and is_block(code, block_ids, id, block)
    })
    and every at, id in block_ids {
      id < blocks.size and blocks[id].header <= at <= blocks[id].terminator
    }
}

// Each block has the count of the edges into it from the instructions before `end`.
pub spec fn counts_edges(program: Program, blocks: [Block], end: Int) -> Bool {
  every block in blocks { block.incoming == edges_into(program, block.header, end) }
}

// How many instructions the first blocks have.
pub spec fn covered(blocks: [Block], count: Int) -> Int {
  if 0 < count <= blocks.size { blocks[count - 1].terminator + 1 } else { 0 }
}

pub spec fn is_block(code: [Instruction], block_ids: [BlockId], id: Int, block: Block) -> Bool {
  block.header < block.terminator < code.size <= block_ids.size
    and every at in block.header..block.terminator + 1 {
      block_ids[at] == id
        and (code[at].op.role is :header) == (at == block.header)
        and (code[at].op.role is :terminator) == (at == block.terminator)
        and function_of(code, at) == block.function
    }
}

fn defect(program: Program, at: Int, problem: Problem) -> Defect {
  Defect { at, op: program.code[at].op, problem }
}

fn find_blocks(program: Program) -> (List<Block>, List<BlockId>) {
  claim if succeeds {
    well_formed.is_in_blocks(program.code)
      and is_layout(program.code, result.0, result.1)
      and counts_edges(program, result.0, 0)
  }

  spec code = program.code
  var blocks = List<Block>(), block_ids = List.filled(program.code.size, u32(0))
  var function = u32(0), header = u32(0), previous = bytecode.Role.terminator
  for at, instruction in program.code {
    spec open = covered(blocks, blocks.size)

    invariant previous == if at == 0 { bytecode.Role.terminator } else { code[at - 1].op.role }
    invariant at == 0 or (code[0].op is :func and function == function_of(code, at - 1))
    invariant every i in 1..at { well_formed.may_follow(code[i - 1].op, code[i].op) }

    // Each instruction before the open block lies in the block that's listed for it.
    invariant every i in 0..open {
      block_ids[i] < blocks.size
        and blocks[block_ids[i]].header <= i <= blocks[block_ids[i]].terminator
    }

    // The block that has been started, if there's one.
    invariant if previous is :terminator { open == at } else { header == open < at }
    invariant every i in open..at {
      block_ids[i] == blocks.size
        and (code[i].op.role is :header) == (i == header)
        and code[i].op.role is not :terminator
        and function_of(code, i) == function
    }

    role = instruction.op.role
    if at == 0 and instruction.op is not :func { fail defect(program, at, :outside_function) }
    if role is :header {
      if previous is not :terminator { fail defect(program, at - 1, :unterminated) }
      header = u32(at)
      if instruction.op is :func { function = header }
    } else if previous is :terminator {
      fail defect(program, at, :after_terminator)
    } else if role is :parameter and previous is not :header | :parameter {
      fail defect(program, at, :late_parameter)
    }

    block_ids[at] = u32(blocks.size)
    if role is :terminator { blocks.push(Block { header, terminator: u32(at), function }) }
    previous = role
  }

  if previous is not :terminator { fail defect(program, program.code.size - 1, :unterminated) }
  (blocks, block_ids)
}

// Checks where each terminator leads, counts the edges into each block, and finds the dominators.
fn link_blocks(program: Program, block_ids: [BlockId], edit blocks: [Block]) -> Tree {
  proved require well_formed.is_in_blocks(program.code)
    and is_layout(program.code, blocks, block_ids)
    and counts_edges(program, blocks, 0)
  claim if succeeds { counts_edges(program, blocks, program.code.size) }
  claim if succeeds { result.lists_each_once(blocks.size) }
  claim if succeeds {
    is_layout(program.code, blocks, block_ids) and is_tree_of(program, blocks, block_ids, result)
  }

  claim if succeeds {
    every at in 0..program.code.size { well_formed.stays_in_function(program, at) }
  }

  root = u32(blocks.size)
  var edges = List<Edge>()
  for from in u32(0)..root {
    invariant has_same_bounds(blocks, old blocks)
    invariant counts_edges(program, blocks, covered(blocks, from))
    invariant every id in 0..from {
      well_formed.stays_in_function(program, blocks[id].terminator)
    }

    invariant every edge in edges { is_edge(program, old blocks, edge) }
    invariant every id in 0..from { has_edges_of(program, old blocks, block_ids, id, edges) }

    Block { header, terminator, function, .. } = blocks[from]
    proof body_has_no_edges(program, header, terminator)  // So only the terminator is counted.
    if header == function { edges.push(Edge { from: root, to: from }) }
    for index, operand in program.operands_of(terminator) {
      // Only real edges have been listed.
      invariant every edge in edges { is_edge(program, old blocks, edge) }
      invariant every id in 0..from { has_edges_of(program, old blocks, block_ids, id, edges) }
      invariant every block in blocks {
        block.incoming
          == edges_into(program, block.header, terminator)
            + well_formed.mentions(program.operands_at(terminator)[..index], block.header)
      }

      invariant every earlier in program.operands_at(terminator)[..index] {
        if earlier is :target(goal) {
          goal < program.code.size
            and program.code[goal].op is :block
            and function_of(program.code, goal) == function
            and edges.has(Edge { from, to: block_ids[goal] })
        }
      }

      :target(target) = operand else continue
      if program.code.get(target)?.op != :block or blocks[block_ids[target]].function != function {
        fail defect(program, terminator, :bad_target)
      }

      blocks[block_ids[target]].incoming += 1
      edges.push(Edge { from, to: block_ids[target] })
    }
  }

  Tree.new(blocks.size + 1, edges, root)
}

fn Linked.function_at(self, at: Int) -> Position { @blocks[@block_ids[at]].function }

fn Linked.check_blocks(self) {
  proved require is_layout(@program.code, @blocks, @block_ids)
  claim if succeeds {
    every id in 0..@blocks.size { @dominators.has(id) }
  }

  claim if succeeds {
    every at in 0..@program.code.size { @come_before(@program.operands_at(at), at) }
  }

  claim if succeeds {
    every at in 0..@program.code.size { well_formed.is_typed(@program, at) }
  }

  for id, block in @blocks {
    if not @dominators.is_reachable(u32(id)) { fail defect(@program, block.header, :unreachable) }
  }

  for at in 0..@program.code.size {
    @check_instruction(at) catch problem { fail defect(@program, at, problem) }
  }
}

fn Linked.check_instruction(self, at: Int) fails Problem {
  proved require is_layout(@program.code, @blocks, @block_ids) and 0 <= at < @program.code.size
  claim if succeeds {
    well_formed.is_typed(@program, at) and @come_before(@program.operands_at(at), at)
  }

  yields = @program.code[at].yields
  operands = @program.operands_of(at)
  op = @program.code[at].op
  if not may_yield(op, yields) { fail :result_type }
  match op {
    :func | :block | :param => @check_inputs(at, operands, [])
    :move => @check_inputs(at, operands, [yields])
    :add | :subtract | :multiply | :divide | :bit_and | :bit_xor | :shift_left | :equal | :less => {
      @check_inputs(at, operands, [:int, :int])
    }
    :invert => @check_inputs(at, operands, [:bool])
    :select => @check_inputs(at, operands, [:bool, yields, yields])
    :print => @check_inputs(at, operands, [:int])
    :ret => @check_inputs(at, operands, [@program.code[@function_at(at)].yields])
    :jump => @check_transfer(at, operands)
    :call => {
      [:target(callee), ..] = operands else fail :bad_target
      if @program.code.get(callee)?.op != :func { fail :bad_target }
      if @program.code[callee].yields != yields { fail :result_type }
      @check_transfer(at, operands)
    }
    :branch => {
      (first, second) = bytecode.edges_of_branch(operands) else fail :bad_target
      @check_inputs(at, operands[..1], [:bool])
      @check_transfer(at, first)
      @check_transfer(at, second)
    }
  }
}

fn may_yield(op: Op, yields: Type) -> Bool {
  match op {
    :func | :param | :move | :select | :call => yields is not :void
    :add | :subtract | :multiply | :divide | :bit_and | :bit_xor | :shift_left => yields is :int
    :equal | :less | :invert => yields is :bool
    :block | :print | :jump | :branch | :ret => yields is :void
  }
}

fn Linked.check_inputs(self, at: Int, inputs: [Operand], types: [Type]) fails Problem {
  claim if succeeds {
    well_formed.have_types(@program.code, inputs, types) and @come_before(inputs, at)
  }

  if inputs.size != types.size { fail :operand_count }
  for index, input in inputs { @check_input(at, input, types[index]) }
}

// Checks a target's arguments against its parameters.
fn Linked.check_transfer(self, at: Int, operands: [Operand]) fails Problem {
  claim if succeeds {
    well_formed.is_transfer(@program.code, operands) and @come_before(operands, at)
  }

  [:target(header), ..] = operands else fail :bad_target
  if operands.size - 1 != @program.parameter_count(header) { fail :operand_count }
  for index in 1..operands.size {
    @check_input(at, operands[index], @program.code[Int(header) + index].yields)
  }
}

fn Linked.check_input(self, at: Int, input: Operand, wanted: Type) fails Problem {
  claim if succeeds { well_formed.has_type(@program.code, input, wanted) }
  claim if succeeds and input is :value(source) { @is_above(source, at) }

  if input is :target(_) { fail :bad_target }
  if input is :value(source) {
    if source >= @program.code.size or not @program.code[source].has_value() { fail :missing_value }
    if not precedes(@block_ids, @dominators, source, at) {
      is_local = @function_at(source) == @function_at(at)
      fail if is_local { Problem.undominated } else { Problem.foreign_value }
    }
  }

  if @program.type_of(input) != wanted { fail :operand_type }
}
