// Decides whether a program is well formed, and keeps what it learned about its control flow.
import ./bytecode { Op, Operand, Position, Program, Type }
import ./dominators { Edge, Tree }

pub table Problem  | message: Str {
  outside_function | "isn't in a function"
  after_terminator | "comes after the end of its block"
  unterminated     | "is the last of its block, but isn't a jump, a branch or a ret"
  late_parameter   | "doesn't follow a header"
  unreachable      | "can't be reached"
  operand_count    | "has the wrong number of operands"
  bad_target       | "has a missing or misplaced target"
  result_type      | "has the wrong result type"
  operand_type     | "has an operand of the wrong type"
  missing_value    | "uses a value that doesn't exist"
  foreign_value    | "uses a value from another function"
  undominated      | "uses a value that isn't defined on every path to it"
}

pub data Defect { at: Int, op: Op, problem: Problem }

pub fn describe(op: Op, problem: Problem) -> Text { "'{op.mnemonic}' {problem.message}" }

pub type BlockId = u32

// `incoming` counts the edges that lead to the block.
pub data Block { header: Position, terminator: Position, function: Position, incoming: u32 = 0 }

// Only `verify` makes one, and nothing can change it, so its program is always well formed.
pub type Verified {
  pub readonly program: Program,
  pub readonly blocks: List<Block>,
  // Its nodes are the blocks, and then a root that leads to each function's entry.
  pub readonly dominators: Tree,
  block_ids: List<BlockId>,
}

pub fn verify(take program: Program) -> Verified fails Defect {
  claim if succeeds { result.program == old program }

  var (blocks, block_ids) = find_blocks(program)
  dominators = link_blocks(program, block_ids, edit blocks)
  verified = Verified { program, blocks, dominators, block_ids }
  verified.check_blocks()
  verified
}

pub fn Verified.block_id(self, at: Int) -> BlockId { @block_ids[at] }

pub fn Verified.block_at(self, at: Int) -> Block { @blocks[@block_ids[at]] }

// Lists the blocks so that each value's definition comes before its uses.
pub fn Verified.dominance_order(self) -> [BlockId] { @dominators.order[1..] }

// Whether `definition` runs before `use` on every path to it.
pub fn Verified.precedes(self, definition: Int, use: Int) -> Bool {
  (above, below) = (@block_ids[definition], @block_ids[use])
  if above == below { definition < use } else { @dominators.dominates(above, below) }
}

fn defect(program: Program, at: Int, problem: Problem) -> Defect {
  Defect { at, op: program.code[at].op, problem }
}

fn find_blocks(program: Program) -> (List<Block>, List<BlockId>) {
  var blocks = List<Block>(), block_ids = List.filled(program.code.size, u32(0))
  var function = u32(0), header = u32(0), previous = bytecode.Role.terminator
  for at, instruction in program.code {
    role = instruction.op.role
    if at == 0 and instruction.op is not :func { fail defect(program, at, :outside_function) }
    if role is :header {
      if previous is not :terminator { fail defect(program, at - 1, :unterminated) }
      header = u32(at)
      if instruction.op is :func { function = header }
    } else if previous is :terminator {
      fail defect(program, at, :after_terminator)
    } else if role is :parameter and previous is not :header | :parameter {
      fail defect(program, at, :late_parameter)
    }

    block_ids[at] = u32(blocks.size)
    if role is :terminator { blocks.push(Block { header, terminator: u32(at), function }) }
    previous = role
  }

  if previous is not :terminator { fail defect(program, program.code.size - 1, :unterminated) }
  (blocks, block_ids)
}

// Checks where each terminator leads, counts the edges into each block, and finds the dominators.
fn link_blocks(program: Program, block_ids: [BlockId], edit blocks: [Block]) -> Tree {
  root = u32(blocks.size)
  var edges = List<Edge>()
  for from in u32(0)..root {
    Block { header, terminator, function, .. } = blocks[from]
    if header == function { edges.push(Edge { from: root, to: from }) }
    for operand in program.operands_of(terminator) {
      :target(target) = operand else continue
      if program.code.get(target)?.op != :block or blocks[block_ids[target]].function != function {
        fail defect(program, terminator, :bad_target)
      }

      blocks[block_ids[target]].incoming += 1
      edges.push(Edge { from, to: block_ids[target] })
    }
  }

  Tree.new(blocks.size + 1, edges, root)
}

fn Verified.check_blocks(self) {
  for id, block in @blocks {
    if not @dominators.is_reachable(u32(id)) { fail defect(@program, block.header, :unreachable) }
  }

  for at in 0..@program.code.size {
    @check_instruction(at) catch problem { fail defect(@program, at, problem) }
  }
}

fn Verified.check_instruction(self, at: Int) fails Problem {
  yields = @program.code[at].yields
  operands = @program.operands_of(at)
  op = @program.code[at].op
  if not may_yield(op, yields) { fail :result_type }
  match op {
    :func | :block | :param => @check_inputs(at, operands, [])
    :move => @check_inputs(at, operands, [yields])
    :add | :subtract | :multiply | :divide | :bit_and | :bit_xor | :shift_left | :equal | :less => {
      @check_inputs(at, operands, [:int, :int])
    }
    :invert => @check_inputs(at, operands, [:bool])
    :select => @check_inputs(at, operands, [:bool, yields, yields])
    :print => @check_inputs(at, operands, [:int])
    :ret => @check_inputs(at, operands, [@program.code[@block_at(at).function].yields])
    :jump => @check_transfer(at, operands)
    :call => {
      [:target(callee), ..] = operands else fail :bad_target
      if @program.code.get(callee)?.op != :func { fail :bad_target }
      if @program.code[callee].yields != yields { fail :result_type }
      @check_transfer(at, operands)
    }
    :branch => {
      (first, second) = bytecode.edges_of_branch(operands) else fail :bad_target
      @check_inputs(at, operands[..1], [:bool])
      @check_transfer(at, first)
      @check_transfer(at, second)
    }
  }
}

fn may_yield(op: Op, yields: Type) -> Bool {
  match op {
    :func | :param | :move | :select | :call => yields is not :void
    :add | :subtract | :multiply | :divide | :bit_and | :bit_xor | :shift_left => yields is :int
    :equal | :less | :invert => yields is :bool
    :block | :print | :jump | :branch | :ret => yields is :void
  }
}

fn Verified.check_inputs(self, at: Int, inputs: [Operand], types: [Type]) fails Problem {
  if inputs.size != types.size { fail :operand_count }
  for index, input in inputs { @check_input(at, input, types[index]) }
}

// Checks a target's arguments against its parameters.
fn Verified.check_transfer(self, at: Int, operands: [Operand]) fails Problem {
  [:target(header), ..] = operands else fail :bad_target
  if operands.size - 1 != @program.parameter_count(header) { fail :operand_count }
  for index in 1..operands.size {
    @check_input(at, operands[index], @program.code[Int(header) + index].yields)
  }
}

fn Verified.check_input(self, at: Int, input: Operand, wanted: Type) fails Problem {
  if input is :target(_) { fail :bad_target }
  if input is :value(source) {
    if source >= @program.code.size or not @program.code[source].has_value() { fail :missing_value }
    if not @precedes(source, at) {
      is_local = @block_at(source).function == @block_at(at).function
      fail if is_local { Problem.undominated } else { Problem.foreign_value }
    }
  }

  if @program.type_of(input) != wanted { fail :operand_type }
}
