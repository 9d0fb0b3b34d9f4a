// A program is one flat list of instructions, and one of their operands.
//
// A `func` or a `block` instruction is a header. Its `param` instructions follow it, then its body,
// and then a terminator. A `func` is also its function's entry block, and the function lasts until
// the next one. A value, a block and a function are each known by their instruction's position, so
// programs that differ only in their names are equal.
//
// Nothing here makes a program well formed. That's for the verifier to say.

pub type Position = u32

pub type Type = void | int | bool

pub type Role = header | parameter | arithmetic | effect | terminator

// An opcode in a binary file is a position in this table, so add new rows at the end.
pub table Op | mnemonic: Str | role: Role {
  func       | "func"        | :header
  block      | "block"       | :header
  param      | "param"       | :parameter
  move       | "copy"        | :arithmetic
  add        | "add"         | :arithmetic
  subtract   | "sub"         | :arithmetic
  multiply   | "mul"         | :arithmetic
  divide     | "div"         | :arithmetic
  bit_and    | "and"         | :arithmetic
  bit_xor    | "xor"         | :arithmetic
  shift_left | "shl"         | :arithmetic
  equal      | "eq"          | :arithmetic
  less       | "lt"          | :arithmetic
  invert     | "not"         | :arithmetic
  select     | "select"      | :arithmetic
  call       | "call"        | :effect
  print      | "print"       | :effect
  jump       | "jump"        | :terminator
  branch     | "branch"      | :terminator
  ret        | "ret"         | :terminator
}

// A target is a header to call or jump to. The operands after it, up to the next target, are its
// arguments.
pub type Operand = value(Position) | target(Position) | int(i32) | bool(Bool)

pub spec fn is_reference(operand: Operand) -> Bool { operand is not :int(_) | :bool(_) }

// `yields` is the type of the instruction's value, or for a `func`, the type that it returns. Its
// operands are those of the program from `start` up to `end`.
pub data Instruction { op: Op, yields: Type, start: u32, end: u32 }

pub type Program {
  pub readonly code: List<Instruction> = [],
  pub readonly operands: List<Operand> = [],
}
  // The instructions share out the operands in order, so each operand belongs to exactly one.
  claim every at, instruction in @code {
    operands_before(@code, at) == instruction.start <= instruction.end <= @operands.size
  }
  claim operands_before(@code, @code.size) == @operands.size

pub spec fn operands_before(code: [Instruction], at: Int) -> Int {
  if 0 < at <= code.size { code[at - 1].end } else { 0 }
}

pub fn Program.new() -> Program { Program {} }

// Appends an instruction, and returns its position.
pub fn Program.add(edit self, op: Op, yields: Type, operands: [Operand] = []) -> Position {
  at = u32(@code.size)
  start = u32(@operands.size)
  @operands.extend(operands)
  @code.push(Instruction { op, yields, start, end: u32(@operands.size) })
  at
}

// Gives the last instruction one more operand.
pub fn Program.add_operand(edit self, operand: Operand) {
  @operands.push(operand)
  @code[@code.size - 1].end = u32(@operands.size)
}

pub fn Program.set_type(edit self, at: Int, yields: Type) { @code[at].yields = yields }

pub fn Program.set_operand(edit self, index: Int, operand: Operand) { @operands[index] = operand }

pub fn Program.operands_of(self, at: Int) -> [Operand] { @operands[@code[at].start..@code[at].end] }

// The same for claims, which need an answer at any position.
pub spec fn Program.operands_at(self, at: Int) -> [Operand] {
  if 0 <= at < @code.size { @operands[@code[at].start..@code[at].end] } else { [] }
}

pub fn Program.parameter_count(self, header: Int) -> Int {
  var end = header + 1
  while end < @code.size and @code[end].op is :param { end += 1 }
  end - header - 1
}

pub fn Instruction.has_value(self) -> Bool { @op is not :func and @yields is not :void }

pub fn Program.type_of(self, operand: Operand) -> Type {
  match operand {
    :value(source) => @code[source].yields
    :target(_) => :void
    :int(_) => :int
    :bool(_) => :bool
  }
}

// Splits a branch's operands into the edge for true and the edge for false. Each is a target and
// its arguments, and so could be a jump's operands.
pub fn edges_of_branch(operands: [Operand]) -> ([Operand], [Operand])? {
  second = try operands.find_last_where(operand => operand is :target(_))
  if second < 2 { return none }
  (operands[1..second], operands[second..])
}

// Returns the edge that a well-formed branch takes for this condition.
pub fn Program.edge(self, branch: Int, condition: Bool) -> [Operand] {
  (if_true, if_false) = edges_of_branch(@operands_of(branch)) else panic("a branch has two edges")
  if condition { if_true } else { if_false }
}

// Returns where an edge, or a call with these operands, leads.
pub fn target_of(transfer: [Operand]) -> Int {
  [:target(header), ..] = transfer else panic("a call or an edge starts with its target")
  header
}

// Returns the header that the jump or the call at this position leads to.
pub fn Program.goal_of(self, at: Int) -> Int { target_of(@operands_of(at)) }

// If the operand refers to an instruction, moves it to the position that's listed for that.
pub fn Operand.renumbered(self, positions: [Position]) -> Operand {
  match self {
    :value(source) => :value(positions[source])
    :target(header) => :target(positions[header])
    :int(_) | :bool(_) => self
  }
}

pub fn Program.renumber(edit self, positions: [Position]) {
  claim @code == old @code and @operands.size == old @operands.size
  claim @operands.count(is_reference) == (old @operands).count(is_reference)

  for edit operand in @operands { operand = operand.renumbered(positions) }
}

pub fn zero(wanted: Type) -> Operand {
  if wanted is :bool { :bool(false) } else { :int(0) }
}
