// Ways to shorten a chain of calls. Dropping a function won't do, since what's below it would
// no longer run.
import ./bytecode { Operand, Position, Program }
import ./draft { Draft }
import ./history { Call, History }
import ./patch { Patch }
import ./verifier { Verified }

// Whether this call can be made again without the calls that led to it.
pub fn has_shortcut(call: Call) -> Bool { call.outer != 0 and call.outer != call.function }

// Drops the outer function, and makes this call in place of each of its own. The functions between
// are left for other cuts.
pub fn take_shortcut(source: Verified, call: Call) -> Program {
  require source.block_at(call.outer).function == call.outer
  claim result.code.size < source.program.code.size

  program = source.program
  outer = call.outer
  var shortcut: List<Operand> = [:target(call.function)]
  shortcut.extend(call.arguments)
  var copied = Draft.new(program)
  for at, instruction in program.code {
    invariant copied.out.code.size <= at - Int(outer < at)

    if source.block_at(at).function == outer { continue }
    is_redirected = instruction.op is :call and program.goal_of(at) == outer
    operands = if is_redirected { shortcut[..] } else { program.operands_of(at) }
    copied.add(at, instruction.op, instruction.yields, operands)
  }

  copied.finish()
}

// Finds the outermost function in which several calls ran, and gives each of those its last value.
// Once the calls that the failure doesn't need have gone, the last one is the one to repeat.
pub fn outer_answers(source: Verified, run: History) -> List<Operand?> {
  claim result.size == source.program.code.size

  code = source.program.code
  var answers: List<Operand?> = code.map(_ => none)
  var calls = List<Int>()
  for at, instruction in code {
    if instruction.op is :call and run.last_values[at] is not none { calls.push(at) }
  }

  groups = calls.chunks_by(at => source.block_at(at).function).filter(group => group.size > 1)

  // The first function runs without a call, and so at depth 0.
  outermost = groups.min_by(
    group => run.last_calls.get(source.block_at(group[0]).function)?.depth else 0
  ) else return answers
  for at in outermost { answers[at] = run.last_values[at] }
  answers
}

// A part of the source that's still to be written.
data Span { start: Int, end: Int }

// For each instruction, whether it's the only call of a function that has just one `ret`. The first
// function is left out, since a run starts there.
pub fn mergeable_calls(source: Verified) -> List<Bool> {
  program = source.program
  var calls = List.filled(program.code.size, u32(0))
  var returns = List.filled(program.code.size, u32(0))
  for at, instruction in program.code {
    if instruction.op is :call { calls[program.goal_of(at)] += 1 }
    if instruction.op is :ret { returns[source.block_at(at).function] += 1 }
  }

  List.filled_by(program.code.size, at => {
    if program.code[at].op is not :call { return false }
    callee = program.goal_of(at)
    callee != 0 and calls[callee] == 1 and returns[callee] == 1
  })
}

// Puts each callee's blocks in its call's place, without its header, its parameters or its `ret`.
// The block that returns goes last, so that the rest of the caller's block can follow on from it.
// If all the functions of a ring are merged, they're dropped, since nothing else calls them.
pub fn merge_calls(source: Verified, calls: [Position]) -> Program {
  claim if calls.size > 0 { result.code.size < source.program.code.size }

  program = source.program
  code = program.code
  var patch = Patch.new(source), is_due = List.filled(code.size, true)
  var is_merged = List.filled(code.size, false)
  for done, call in calls {
    invariant is_due.size == code.size and is_due.count(due => due) <= code.size - Int(done > 0)

    operands = program.operands_of(call)
    callee = program.goal_of(call)
    for index in 1..operands.size { patch.replace(callee + index, operands[index]) }
    patch.replace(call, program.operands_of(extent(source, callee).ret)[0])
    is_merged[callee] = true
    is_due[call] = false
  }

  var pending = List<Span>()
  for header, instruction in reverse code {
    if instruction.op is :func and not is_merged[header] {
      pending.push(Span { start: header, end: extent(source, header).end })
    }
  }

  var copied = Draft.new(program)
  while pending.pop() is some(span) {
    invariant copied.out.code.size + is_due.count(due => due) <= code.size - Int(calls.size > 0)

    for at in span.start..span.end {
      if replace(edit is_due[at], false) {
        copied.add(at, code[at].op, code[at].yields)
        for operand in program.operands_of(at) { copied.add_operand(patch.resolve(operand)) }
      } else {
        pending.push(Span { start: at + 1, end: span.end })
        push_body(source, program.goal_of(at), edit pending)
        break
      }
    }
  }

  copied.finish()
}

// A function's last `ret`, if it has any, and the position after the function.
data Extent { ret: Int, end: Int }

fn extent(source: Verified, function: Int) -> Extent {
  var found = Extent { ret: function, end: function }
  for block in source.blocks[source.block_id(function)..] {
    if block.function != function { break }
    if source.program.code[block.terminator].op is :ret { found.ret = block.terminator }
    found.end = block.terminator + 1
  }

  found
}

// The spans are written in the opposite order to the one that they're pushed in.
fn push_body(source: Verified, function: Int, edit pending: List<Span>) {
  Extent { ret, end } = extent(source, function)
  body = function + 1 + source.program.parameter_count(function)
  last_block = max(Int(source.block_at(ret).header), body)
  pending.push(Span { start: last_block, end: ret })
  pending.push(Span { start: ret + 1, end })
  pending.push(Span { start: body, end: last_block })
}
