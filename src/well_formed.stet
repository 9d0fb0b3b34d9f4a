// What it means for a program to be well formed, as README.md has it. This is only for claims, and
// uses nothing of the verifier's.
import ./bytecode { Instruction, Op, Operand, Program, Type }

pub spec fn is_well_formed(program: Program) -> Bool {
  opaque

  is_in_blocks(program.code) and every at in 0..program.code.size {
    is_typed(program, at)
      and stays_in_function(program, at)
      and is_reached(program, at)
      and uses_defined_values(program, at)
  }
}

// ## Blocks

// A program starts with a function. A block is a header, its parameters, its body and one
// terminator.
pub spec fn is_in_blocks(code: [Instruction]) -> Bool {
  code.size == 0
    or (code[0].op is :func
      and code[code.size - 1].op.role is :terminator
      and every at in 1..code.size { may_follow(code[at - 1].op, code[at].op) })
}

pub spec fn may_follow(previous: Op, op: Op) -> Bool {
  (op is :func | :block) == (previous is :jump | :branch | :ret)
    and (op is not :param or previous is :func | :block | :param)
}

// The header of the function that an instruction is in.
pub spec fn function_of(code: [Instruction], at: Int) -> Int {
  claim result == 0 or 0 < result <= at and result < code.size

  if at <= 0 {
    0
  } else if at < code.size and code[at].op is :func {
    at
  } else {
    function_of(code, at - 1)
  }
}

pub spec fn stays_in_function(program: Program, at: Int) -> Bool {
  if 0 <= at < program.code.size and program.code[at].op.role is :terminator {
    every operand in program.operands_at(at) {
      if operand is :target(header) {
        header < program.code.size
          and program.code[header].op is :block
          and function_of(program.code, header) == function_of(program.code, at)
      }
    }
  }
}

// ## Paths

// The positions of some instructions, in the order that they're run.
pub spec data Path { steps: List<Int> }

// Whether `to` can run straight after `from`, in the same call.
pub spec fn leads_to(program: Program, from: Int, to: Int) -> Bool {
  0 <= from < program.code.size
    and if program.code[from].op.role is :terminator {
      any operand in program.operands_at(from) { operand is :target(header) and header == to }
    } else {
      to == from + 1
    }
}

// How many edges lead to this header from the instructions before `end`.
pub spec fn edges_into(program: Program, header: Int, end: Int) -> Int {
  claim result >= 0

  if end <= 0 { return 0 }
  is_exit = program.code.get(end - 1) is some(last) and last.op.role is :terminator
  edges_into(program, header, end - 1)
    + if is_exit { mentions(program.operands_at(end - 1), header) } else { 0 }
}

pub spec fn has_one_way_in(program: Program, header: Int) -> Bool {
  edges_into(program, header, program.code.size) == 1
}

pub spec fn mentions(operands: [Operand], header: Int) -> Int {
  operands.count(operand => operand is :target(goal) and goal == header)
}

// The path goes from the start of a function to this instruction.
pub spec fn is_path_to(program: Program, path: Path, at: Int) -> Bool {
  steps = path.steps
  steps.size > 0
    and 0 <= steps[0] < program.code.size
    and program.code[steps[0]].op is :func
    and steps[steps.size - 1] == at
    and every i in 1..steps.size { leads_to(program, steps[i - 1], steps[i]) }
}

pub spec fn is_reached(program: Program, at: Int) -> Bool {
  any path: Path { is_path_to(program, path, at) }
}

pub spec fn always_runs_before(program: Program, definition: Int, use: Int) -> Bool {
  every path: Path {
    if is_path_to(program, path, use) { path.steps[..path.steps.size - 1].has(definition) }
  }
}

pub spec fn uses_defined_values(program: Program, at: Int) -> Bool {
  every operand in program.operands_at(at) {
    if operand is :value(source) { always_runs_before(program, source, at) }
  }
}

// ## Types

pub spec fn is_typed(program: Program, at: Int) -> Bool {
  require 0 <= at < program.code.size

  code = program.code
  yields = code[at].yields
  operands = program.operands_at(at)
  match code[at].op {
    :func | :param => yields is not :void and operands.size == 0
    :block => yields is :void and operands.size == 0
    :add | :subtract | :multiply | :divide | :bit_and | :bit_xor | :shift_left =>
      yields is :int and have_types(code, operands, [:int, :int])
    :equal | :less => yields is :bool and have_types(code, operands, [:int, :int])
    :invert => yields is :bool and have_types(code, operands, [:bool])
    :move => yields is not :void and have_types(code, operands, [yields])
    :select => yields is not :void and have_types(code, operands, [:bool, yields, yields])
    :print => yields is :void and have_types(code, operands, [:int])
    :ret => yields is :void and have_types(code, operands, [code[function_of(code, at)].yields])
    :jump => yields is :void and is_transfer(code, operands)
    :call => is_transfer(code, operands)
      and operands[0] is :target(callee)
      and code.get(callee) is some(header)
      and header.op is :func
      and header.yields == yields
    :branch => yields is :void and any second in 2..operands.size {
      has_type(code, operands[0], :bool)
        and is_transfer(code, operands[1..second])
        and is_transfer(code, operands[second..])
    }
  }
}

pub spec fn has_type(code: [Instruction], operand: Operand, wanted: Type) -> Bool {
  match operand {
    :int(_) => wanted is :int
    :bool(_) => wanted is :bool
    :value(source) => source < code.size
      and code[source].op is not :func
      and code[source].yields == wanted
      and wanted is not :void
    :target(_) => false
  }
}

pub spec fn have_types(code: [Instruction], operands: [Operand], types: [Type]) -> Bool {
  operands.size == types.size
    and every index, operand in operands { has_type(code, operand, types[index]) }
}

// A target, and then an argument of the right type for each of its parameters.
pub spec fn is_transfer(code: [Instruction], operands: [Operand]) -> Bool {
  operands.first() is some(:target(header))
    and not is_parameter(code, header + operands.size)
    and every index in 1..operands.size {
      is_parameter(code, header + index)
        and has_type(code, operands[index], code[header + index].yields)
    }
}

spec fn is_parameter(code: [Instruction], at: Int) -> Bool {
  0 <= at < code.size and code[at].op is :param
}
