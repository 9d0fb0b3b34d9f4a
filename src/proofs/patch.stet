// Why a patch makes a program smaller.
part of patch

// At most, some chains of substitutes have been shortened.
spec fn Patch.has_same_plan(self, earlier: Patch) -> Bool {
  identical(@source, earlier.source)
    and @changes.size == earlier.changes.size
    and every at, change in @changes {
      change == earlier.changes[at]
        or (change is :replace(_) and earlier.changes[at] is :replace(_))
    }
}

// ## No instruction is written twice, even along a chain of merged blocks

// `written` marks an instruction of the source for each one of `out`.
spec fn Patch.accounts_for(self, out: Program, written: [Bool], started: Int) -> Bool {
  written.size == @changes.size
    and out.code.size <= written.count(is_written => is_written)
    and every at, is_written in written {
      not is_written or (@may_write(at) and @is_started(at, written, started))
    }
}

// The instruction's block is among the first `started`, or if it's merged, its jump has been
// passed.
spec fn Patch.is_started(self, at: Int, written: [Bool], started: Int) -> Bool {
  block = @source.blocks.get(@source.id_at(at)) else return false
  if @changes.get(block.header) is some(:merge) {
    every jump, is_written in written {
      is_written or not leads_to(@source.program, jump, block.header)
    }
  } else {
    @source.id_at(at) < started
  }
}

// The instruction's block has been started, but not written from here on.
spec fn Patch.is_next(self, at: Int, written: [Bool], started: Int) -> Bool {
  0 <= at < written.size and @is_started(at, written, started) and every later in at..written.size {
    @source.id_at(later) != @source.id_at(at) or not written[later]
  }
}

// Once a jump to a merged block has been passed, that block comes next.
proof fn enters_once(patch: Patch, jump: Int, written: [Bool], started: Int) {
  spec program = patch.source.program

  require written.size == patch.changes.size and patch.is_next(jump, written, started)
  require program.code[jump].op.role is :terminator
  require every at, is_written in written {
    not is_written or patch.is_started(at, written, started)
  }

  claim if program.operands_at(jump) is [:target(header), ..]
      and patch.changes.get(header) is some(:merge) {
    patch.is_next(header + 1, written.with_item_at(jump, true), started)
  }

  if program.operands_at(jump) is [:target(header), ..]
      and patch.changes.get(header) is some(:merge) {
    prove leads_to(program, jump, header)
    id = patch.source.id_at(header)
    prove patch.source.blocks[id].header == header and patch.source.id_at(header + 1) == id
    prove every other in 0..written.size {
      other == jump or not leads_to(program, other, header)
    } by {
      if other < written.size and leads_to(program, other, header) {
        edges_add_up(program, header, min(jump, other), max(jump, other), program.code.size)
      }
    }
  }
}

proof fn edges_add_up(program: Program, header: Int, first: Int, second: Int, end: Int) {
  require 0 <= first <= second < program.code.size and end >= 0
  require program.code[first].op.role is :terminator and leads_to(program, first, header)
  require program.code[second].op.role is :terminator and leads_to(program, second, header)
  decreases end
  claim well_formed.edges_into(program, header, end) >= Int(first < end) + Int(first < second < end)

  if end > 0 { edges_add_up(program, header, first, second, end - 1) }
}

proof fn counts_written(patch: Patch, written: [Bool]) {
  require written.size == patch.changes.size
  require every at, is_written in written { not is_written or patch.may_write(at) }
  claim written.count(is_written => is_written) <= written.size - Int(patch.drops_an_instruction())
}

// ## Cutting an edge leaves fewer references, and no more operands

// `out` has no more than the source does before `end`, and a reference less if anything there
// changes.
spec fn Patch.keeps_under(self, out: Program, end: Int) -> Bool {
  if @only_cuts_edges() {
    out.operands.size <= operands_up_to(@source.program, end).size
      and references_in(out.operands) + Int(@changes_before(end))
        <= references_in(operands_up_to(@source.program, end))
  }
}

spec fn operands_up_to(program: Program, end: Int) -> [Operand] {
  program.operands[..bytecode.operands_before(program.code, end)]
}

spec fn adds_at_most(out: Program, earlier: Program, operands: [Operand]) -> Bool {
  out.operands.size <= earlier.operands.size + operands.size
    and references_in(out.operands) <= references_in(earlier.operands) + references_in(operands)
}

proof fn operands_add_up(program: Program, at: Int) {
  require 0 <= at < program.code.size

  spec (before, own, after) =
    (operands_up_to(program, at), program.operands_at(at), operands_up_to(program, at + 1))
  claim after.size == before.size + own.size
  claim references_in(after) == references_in(before) + references_in(own)
}

proof fn has_an_edge(source: Verified, at: Int) {
  require 0 <= at < source.program.code.size

  spec op = source.program.code[at].op
  spec operands = source.program.operands_at(at)
  claim if op is :jump | :branch { references_in(operands) > 0 and operands.size > 0 }
  claim if op is :branch { operands.get(1) is some(:target(_)) }

  prove well_formed.is_typed(source.program, at)
}

proof fn skipping_keeps_under(patch: Patch, out: Program, start: Int, end: Int) {
  require 0 <= start <= end <= patch.changes.size and patch.keeps_under(out, start)
  decreases end - start
  claim patch.keeps_under(out, end)

  if start < end {
    skipping_keeps_under(patch, out, start, end - 1)
    has_an_edge(patch.source, end - 1)
  }
}
