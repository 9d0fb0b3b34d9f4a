// Notes any number of changes to a program, and then makes them all in one sweep, with the repairs
// that they call for. Most cuts edit programs this way, and so do `fold`, `cse` and `dce`.
//
// A patch only takes things away, since its sweep is in nearly every test and has to be quick. The
// cuts that add or move code, in splice.stet and offset.stet, write a `Draft` instead, and only use
// a patch to `resolve` operands. `inliner` and `peephole` add code too, but they know each new
// position beforehand, and write a Program directly.
part proofs/patch

import ./bytecode { Op, Operand, Program }
import ./size { references_in }
import ./verifier { Verified }
import ./well_formed { has_one_way_in, leads_to }

type Change =
  | keep
  | remove
  | replace(Operand)
  | take_edge(Bool)   // on a branch
  | return_early      // on a terminator
  | return_condition  // on a branch
  | merge             // on the header of a block
  | bypass            // on the header of a block

// A use of something that was removed and not replaced points here, which the verifier refuses.
const missing = u32.max_value()

pub type Patch { pub readonly source: read Verified, changes: List<Change> }
  claim @changes.size == @source.program.code.size

  // Otherwise a merged block would be written once for each jump to it.
  claim every at, change in @changes { change is not :merge or has_one_way_in(@source.program, at) }

pub spec fn Patch.changes_at(self, at: Int) -> Bool {
  0 <= at < @changes.size and @changes[at] is not :keep
}

// Some instruction that isn't a terminator is to go.
pub spec fn Patch.drops_an_instruction(self) -> Bool {
  any at in 0..@changes.size { not @may_write(at) }
}

// All that's to change is that some jumps and branches lose an edge or both.
pub spec fn Patch.only_cuts_edges(self) -> Bool {
  every at, change in @changes {
    match change {
      :keep => true
      :take_edge(_) | :return_condition => @source.program.code[at].op is :branch
      :return_early => @source.program.code[at].op is :jump | :branch
      else => false
    }
  }
}

pub spec fn Patch.changes_before(self, end: Int) -> Bool {
  any at in 0..end { @changes_at(at) }
}

spec fn Patch.may_write(self, at: Int) -> Bool {
  0 <= at < @changes.size
    and (@changes[at] is :keep or @source.program.code[at].op.role is :terminator)
}

pub fn Patch.new(source: Verified) -> Patch {
  Patch { source, changes: List.filled(source.program.code.size, Change.keep) }
}

// Removes an instruction, a whole function, or a parameter and every argument that's passed for it.
pub fn Patch.remove(edit self, at: Int) { @changes[at] = :remove }

// Removes an instruction or a parameter, and has its users use the substitute.
pub fn Patch.replace(edit self, at: Int, substitute: Operand) {
  @changes[at] = :replace(substitute)
}

// Turns a branch into the jump that it makes for this condition.
pub fn Patch.take_edge(edit self, branch: Int, condition: Bool) {
  @changes[branch] = :take_edge(condition)
}

// Turns a terminator into a return of 0 or false.
pub fn Patch.return_early(edit self, terminator: Int) { @changes[terminator] = :return_early }

// Turns a branch into a return of its condition. Its function has to return a bool.
pub fn Patch.return_condition(edit self, branch: Int) { @changes[branch] = :return_condition }

// Puts the block that a jump leads to in that jump's place. Nothing else may lead to the block.
pub fn Patch.merge(edit self, jump: Int) {
  require @source.program.code.get(jump)?.op == :jump
  require @source.block_at(@source.program.goal_of(jump)).incoming == 1
  proved require @source.program.operands_at(jump) is [:target(goal), ..]
    and has_one_way_in(@source.program, goal)
  claim identical(@source, old @source) and @drops_an_instruction()

  operands = @source.program.operands_of(jump)
  header = bytecode.target_of(operands)
  @changes[header] = :merge
  for index in 1..operands.size { @changes[header + index] = :replace(operands[index]) }
}

// Sends the edges into a block, which holds only a jump, straight to where that leads. The block
// there mustn't be bypassed too.
pub fn Patch.bypass(edit self, header: Int) { @changes[header] = :bypass }

// Returns what an operand has become. A substitute may have been replaced in its turn, so this
// follows the chain, and shortens it for the next use.
pub fn Patch.resolve(edit self, operand: Operand) -> Operand {
  claim @has_same_plan(old self)
  claim if (old self).only_cuts_edges() { result == operand }

  var last = operand
  while last is :value(at) and @changes[at] is :replace(next) { last = next }
  var link = operand
  while link is :value(at) and @changes[at] is :replace(next) {
    link = next
    @changes[at] = :replace(last)
  }

  last
}

// Returns the changed program, without the blocks that can no longer be reached.
pub fn Patch.apply(edit self) -> Program {
  claim result.code.size
    <= (old self).source.program.code.size - Int((old self).drops_an_instruction())
  claim if (old self).only_cuts_edges() and (old self).changes_before(@changes.size) {
    result.operands.size <= @source.program.operands.size
      and references_in(result.operands) < references_in(@source.program.operands)
  }

  claim identical(@source, old @source)

  is_reached = @reached_blocks()
  var out = Program.new(), positions = List.filled(@changes.size, missing)
  var written: ProofOnly<List<Bool>> = proof_only(@changes.map(_ => false))
  for id, block in @source.blocks {
    invariant @has_same_plan(old self) and @accounts_for(out, written, id)
    invariant (old self).keeps_under(out, verifier.covered(@source.blocks, id))

    if is_reached[id] and @changes[block.header] is not :merge {
      @write_block(block.header, edit out, edit positions, edit written)
    } else {
      proof skipping_keeps_under(old self, out, block.header, block.terminator + 1)
    }
  }

  proof counts_written(self, written)
  out.renumber(positions)
  out
}

// Returns the opcode and the operands that a terminator is left with.
fn changed_exit(program: Program, at: Int, change: Change) -> (Op, [Operand]) {
  spec before = program.operands_at(at)
  claim if change is :take_edge(_) | :return_condition and before.get(1) is some(:target(_)) {
    result.1.size < before.size and references_in(result.1) < references_in(before)
  }

  claim if change is :return_early { result.1.size == 0 }
  claim if change is :keep { result.1 == before }

  match change {
    :take_edge(condition) => (:jump, program.edge(at, condition))
    :return_early => (:ret, [])
    :return_condition => (:ret, program.operands_of(at)[..1])
    else => (program.code[at].op, program.operands_of(at))
  }
}

fn Patch.reached_blocks(self) -> List<Bool> {
  program = @source.program
  var is_reached = List.filled(@source.blocks.size, false), pending = List<u32>()
  for id, block in @source.blocks {
    if block.header != block.function or @changes[block.header] is :remove { continue }
    pending.push(u32(id))
    while pending.pop() is some(next) {
      if replace(edit is_reached[next], true) { continue }
      terminator = @source.blocks[next].terminator
      for operand in changed_exit(program, terminator, @changes[terminator]).1 {
        :target(header) = operand else continue
        goal = if @changes[header] is :bypass { program.goal_of(header + 1) } else { header }
        pending.push(@source.block_id(goal))
      }
    }
  }

  is_reached
}

// Writes a block and any that are merged into it. Their operands still have the old positions.
// `written` marks the instructions that have been passed and not dropped, and is only for proofs.
fn Patch.write_block(
  edit self,
  header: Int,
  edit out: Program,
  edit positions: [u32],
  edit written: ProofOnly<List<Bool>>,
) {
  spec id = (old self).source.id_at(header)
  proved require 0 <= header < @changes.size and @source.blocks[id].header == header
  proved require @changes[header] is not :merge and @accounts_for(out, written, id)
  claim @has_same_plan(old self) and @accounts_for(out, written, id + 1)
  claim if (old self).keeps_under(old out, header) {
    (old self).keeps_under(out, (old self).source.blocks[id].terminator + 1)
  }

  program = @source.program
  var at = header
  loop {
    invariant @has_same_plan(old self) and @accounts_for(out, written, id + 1)
    invariant @is_next(at, written, id + 1)
    invariant if (old self).only_cuts_edges() { @source.id_at(at) == id }
    invariant if (old self).keeps_under(old out, header) { (old self).keeps_under(out, at) }

    instruction = program.code[at]
    proof operands_add_up(program, at)
    spec earlier = written
    written = proof_only(written.with_item_at(at, @may_write(at)))
    if instruction.op.role is :terminator {
      proof enters_once(self, at, earlier, id + 1)
      at = @merged_by(at) else break
    } else if @changes[at] is :keep {
      positions[at] = out.add(instruction.op, instruction.yields)
      @write_operands(program.operands_of(at), edit out)
    }

    at += 1
  }

  proof has_an_edge(@source, at)
  (op, operands) = changed_exit(program, at, @changes[at])
  _ = out.add(op, :void)
  @write_operands(operands, edit out)
  if @changes[at] is :return_early {
    out.add_operand(bytecode.zero(program.code[@source.block_at(at).function].yields))
  }
}

// If this instruction is a jump to a merged block, returns that block's header.
fn Patch.merged_by(self, at: Int) -> Int? {
  if @source.program.code[at].op is not :jump { return none }
  header = @source.program.goal_of(at)
  if @changes[header] is :merge { header } else { none }
}

fn Patch.write_operands(edit self, operands: [Operand], edit out: Program) {
  claim @has_same_plan(old self) and out.code.size == old out.code.size
  claim if (old self).only_cuts_edges() { adds_at_most(out, old out, operands) }

  var parameter: Int? = none  // This is the one that the next operand is an argument for.
  for done, operand in operands {
    invariant @has_same_plan(old self) and out.code.size == old out.code.size
    invariant if (old self).only_cuts_edges() { adds_at_most(out, old out, operands[..done]) }

    match operand {
      :target(header) if @changes[header] is :bypass => {
        @write_operands(@source.program.operands_of(header + 1), edit out)
      }
      :target(header) => {
        out.add_operand(operand)
        parameter = header + 1
      }
      else => {
        is_wanted = if parameter is some(at) { @changes[at] is :keep } else { true }
        if is_wanted { out.add_operand(@resolve(operand)) }
        parameter = parameter.map(at => at + 1)
      }
    }
  }
}
