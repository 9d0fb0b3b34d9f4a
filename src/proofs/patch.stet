// Why a patch never writes an instruction twice, even when it follows a chain of merged blocks.
part of patch

// At most, some chains of substitutes have been shortened.
spec fn Patch.has_same_plan(self, earlier: Patch) -> Bool {
  identical(@source, earlier.source)
    and @changes.size == earlier.changes.size
    and every at, change in @changes {
      change == earlier.changes[at]
        or (change is :replace(_) and earlier.changes[at] is :replace(_))
    }
}

// `written` marks an instruction of the source for each one of `out`.
spec fn Patch.accounts_for(self, out: Program, written: [Bool], started: Int) -> Bool {
  written.size == @changes.size
    and out.code.size <= written.count(is_written => is_written)
    and every at, is_written in written {
      not is_written or (@may_write(at) and @is_started(at, written, started))
    }
}

// The instruction's block is among the first `started`, or if it's merged, its jump has been
// passed.
spec fn Patch.is_started(self, at: Int, written: [Bool], started: Int) -> Bool {
  block = @source.blocks.get(@source.id_at(at)) else return false
  if @changes.get(block.header) is some(:merge) {
    every jump, is_written in written {
      is_written or not leads_to(@source.program, jump, block.header)
    }
  } else {
    @source.id_at(at) < started
  }
}

// The instruction's block has been started, but not written from here on.
spec fn Patch.is_next(self, at: Int, written: [Bool], started: Int) -> Bool {
  0 <= at < written.size and @is_started(at, written, started) and every later in at..written.size {
    @source.id_at(later) != @source.id_at(at) or not written[later]
  }
}

// Once a jump to a merged block has been passed, that block comes next.
proof fn enters_once(patch: Patch, jump: Int, written: [Bool], started: Int) {
  spec program = patch.source.program

  require written.size == patch.changes.size and patch.is_next(jump, written, started)
  require program.code[jump].op.role is :terminator
  require every at, is_written in written {
    not is_written or patch.is_started(at, written, started)
  }

  claim if program.operands_at(jump) is [:target(header), ..]
      and patch.changes.get(header) is some(:merge) {
    patch.is_next(header + 1, written.with_item_at(jump, true), started)
  }

  if program.operands_at(jump) is [:target(header), ..]
      and patch.changes.get(header) is some(:merge) {
    prove well_formed.stays_in_function(program, jump)
    prove leads_to(program, jump, header)
    id = patch.source.id_at(header)
    prove patch.source.blocks[id].header == header and patch.source.id_at(header + 1) == id
    prove every other in 0..written.size {
      other == jump or not leads_to(program, other, header)
    } by {
      if other < written.size and leads_to(program, other, header) {
        prove program.code[other].op.role is :terminator
        edges_add_up(program, header, min(jump, other), max(jump, other), program.code.size)
      }
    }
  }
}

proof fn edges_add_up(program: Program, header: Int, first: Int, second: Int, end: Int) {
  require 0 <= first <= second < program.code.size and end >= 0
  require program.code[first].op.role is :terminator and leads_to(program, first, header)
  require program.code[second].op.role is :terminator and leads_to(program, second, header)
  decreases end
  claim well_formed.edges_into(program, header, end) >= Int(first < end) + Int(first < second < end)

  if end > 0 { edges_add_up(program, header, first, second, end - 1) }
}

proof fn counts_written(patch: Patch, written: [Bool]) {
  require written.size == patch.changes.size
  require every at, is_written in written { not is_written or patch.may_write(at) }
  claim written.count(is_written => is_written) <= written.size - Int(patch.drops_an_instruction())
}
