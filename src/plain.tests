// A slow, plain test of whether a program is well formed, from README.md. The proofs show that the
// verifier accepts nothing else, and the comparison with this that it refuses nothing else.
import ./bytecode { Operand, Program, Type }

pub fn is_well_formed(program: Program) -> Bool {
  code = program.code
  if code.is_empty() { return true }
  if code[0].op is not :func or code[code.size - 1].op.role is not :terminator { return false }
  for at in 1..code.size {
    (previous, role) = (code[at - 1].op.role, code[at].op.role)
    if (role is :header) != (previous is :terminator) { return false }
    if role is :parameter and previous is not :header | :parameter { return false }
  }

  for at in 0..code.size {
    if not is_typed(program, at) { return false }
  }

  for at in 0..code.size {
    if not is_reached_without(program, at, none) { return false }
    for operand in program.operands_of(at) {
      if operand is :value(source) and is_reached_without(program, at, source) { return false }
    }
  }

  true
}

// Spells the instruction's operands as a word, such as "b^i^" for a branch, and compares that with
// the word that its opcode and its targets call for.
fn is_typed(program: Program, at: Int) -> Bool {
  code = program.code
  op = code[at].op
  own = letter(code[at].yields)
  var found = "", transfers = "", targets = 0
  for operand in program.operands_of(at) {
    found.add(spelling(program, operand))
    :target(header) = operand else continue
    goal = code.get(header) else return false
    is_allowed = if op is :call {
      goal.op is :func and goal.yields == code[at].yields
    } else {
      goal.op is :block and function_of(program, header) == function_of(program, at)
    }

    if not is_allowed { return false }
    targets += 1
    transfers.add("^")
    for parameter in code[header + 1..] {
      if parameter.op is not :param { break }
      transfers.add(letter(parameter.yields))
    }
  }

  match op {
    :func | :param => own != "-" and found == ""
    :block => own == "-" and found == ""
    :add | :subtract | :multiply | :divide | :bit_and | :bit_xor | :shift_left =>
      own == "i" and found == "ii"
    :equal | :less => own == "b" and found == "ii"
    :invert => own == "b" and found == "b"
    :move => found == own
    :select => found == "b{own}{own}"
    :print => own == "-" and found == "i"
    :ret => own == "-" and found == letter(code[function_of(program, at)].yields)
    :call => targets == 1 and found == transfers
    :jump => own == "-" and targets == 1 and found == transfers
    :branch => own == "-" and targets == 2 and found == "b{transfers}"
  }
}

table letter(of: Type) -> Str {
  :int  => "i"
  :bool => "b"
  :void => "-"
}

fn spelling(program: Program, operand: Operand) -> Str {
  match operand {
    :int(_) => "i"
    :bool(_) => "b"
    :target(_) => "^"
    :value(at) => {
      source = program.code.get(at) else return "?"
      if source.op is :func or source.yields is :void { "?" } else { letter(source.yields) }
    }
  }
}

fn function_of(program: Program, at: Int) -> Int {
  program.code[..at + 1].find_last_where(instruction => instruction.op is :func)
    else panic("the program starts with a function")
}

// Walks every path from every function's start, an instruction at a time, stopping at `definition`.
pub fn is_reached_without(program: Program, use: Int, definition: Int?) -> Bool {
  var pending = List<Int>(), seen = Set<Int>()
  for at, instruction in program.code {
    if instruction.op is :func { pending.push(at) }
  }

  while pending.pop() is some(at) {
    if at == use { return true }
    if at == definition or seen.has(at) { continue }
    seen.add(at)
    if program.code[at].op.role is not :terminator {
      pending.push(at + 1)
      continue
    }

    for operand in program.operands_of(at) {
      if operand is :target(header) { pending.push(header) }
    }
  }

  false
}
