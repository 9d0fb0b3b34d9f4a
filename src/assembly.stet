// The bytecode as text, with an instruction or a header on each line:
//
//   func @twice(%n: int, %skip: bool) -> int   ; a comment
//     %sum: int = add %n, %n
//     branch %skip, ^done(%n), ^done(%sum)
//   ^done(%answer: int):
//     ret %answer
//
// The names of values and blocks are local to their function. Any name can be used above the line
// that defines it.
import ./bytecode { Op, Operand, Position, Program, Type }

pub data SyntaxError { line: Int, message: Text }

// A program, and the number of the line that each of its instructions came from.
pub data Listing { program: Program, lines: List<u32> }

const blanks = ascii_set(" \t\r")
const word_bytes = ascii_set_where(c => c is 'a'..='z' | 'A'..='Z' | '0'..='9' | '_' | '.' | '-')

// What's left of one line.
type Line { rest: [u8], number: Int }

fn Line.error(self, message: Str) -> SyntaxError { SyntaxError { line: @number, message } }

fn Line.advance(edit self, count: Int) { @rest = @rest[@rest.skip(count, blanks)..] }

fn Line.is_done(self) -> Bool { @rest.is_empty() or @rest[0] == ';' }

fn Line.is_at(self, sign: u8) -> Bool { @rest.first() == sign }

fn Line.accept(edit self, sign: Str) -> Bool {
  if not @rest.starts_with(sign) { return false }
  @advance(sign.size)
  true
}

fn Line.demand(edit self, sign: Str) {
  if not @accept(sign) { fail @error("expected '{sign}'") }
}

fn Line.word(edit self) -> [u8] {
  word = @rest[..@rest.skip(0, word_bytes)]
  @advance(word.size)
  word
}

// The name includes its sigil.
fn Line.name(edit self, sigil: u8) -> [u8] {
  size = if @is_at(sigil) { @rest.skip(1, word_bytes) } else { 0 }
  if size < 2 {
    fail @error("expected a name that starts with '{Char(sigil)}'")
  }

  name = @rest[..size]
  @advance(size)
  name
}

fn Line.type_after(edit self, sign: Str) -> Type {
  @demand(sign)
  word = @word()
  if word == "int".bytes { return :int }
  if word == "bool".bytes { return :bool }
  fail @error("expected int or bool")
}

// An operand that's filled in once all the names of its scope are known.
data Mention { name: [u8], operand: Int, line: Int }

type Scope { positions: Map<[u8], Position> = Map(), mentions: List<Mention> = [] }

fn Scope.define(edit self, name: [u8], at: Position, line: Line) {
  from name

  if @positions.get_or_insert(name, at) != at {
    fail line.error("{name.utf8_lossy()} is defined twice")
  }
}

fn Scope.mention(edit self, name: [u8], line: Line, edit program: Program) {
  from name

  @mentions.push(Mention { name, operand: program.operands.size, line: line.number })
  program.add_operand(:value(0))
}

fn Scope.close(edit self, edit program: Program) {
  for Mention { name, operand, line } in @mentions {
    at = @positions.get(name)
      else fail SyntaxError { line, message: "{name.utf8_lossy()} isn't defined" }
    program.set_operand(operand, if name[0] == '%' { :value(at) } else { :target(at) })
  }

  @positions = Map()
  @mentions.clear()
}

type Parser {
  program: Program = Program.new(),
  functions: Scope = Scope {},
  locals: Scope = Scope {},
}

pub fn parse(text: [u8]) -> Listing {
  var parser = Parser {}, lines = List<u32>(), number = 0
  for rest in text.split('\n') {
    number += 1
    var line = Line { rest, number }
    line.advance(0)
    if line.is_done() { continue }
    parser.statement(edit line)
    if not line.is_done() { fail line.error("expected the end of the line") }
    lines.grow_to(parser.program.code.size, u32(number))
  }

  parser.locals.close(edit parser.program)
  parser.functions.close(edit parser.program)
  Listing { program: take parser.program, lines }
}

fn Parser.statement(edit self, edit line: Line) {
  if line.is_at('^') {
    name = line.name('^')
    @locals.define(name, @program.add(:block, :void), line)
    @parameters(edit line)
    line.demand(":")
  } else if line.is_at('%') {
    name = line.name('%')
    yields = line.type_after(":")
    line.demand("=")
    @locals.define(name, u32(@program.code.size), line)
    @instruction(line.word(), yields, edit line)
  } else {
    word = line.word()
    if word == "func".bytes { @function(edit line) } else { @instruction(word, :void, edit line) }
  }
}

fn Parser.function(edit self, edit line: Line) {
  @locals.close(edit @program)
  name = line.name('@')
  at = @program.add(:func, :void)
  @functions.define(name, at, line)
  @parameters(edit line)
  @program.set_type(at, line.type_after("->"))
}

fn Parser.parameters(edit self, edit line: Line) {
  if not line.accept("(") or line.accept(")") { return }
  loop {
    name = line.name('%')
    @locals.define(name, @program.add(:param, line.type_after(":")), line)
    if not line.accept(",") { break }
  }

  line.demand(")")
}

fn Parser.instruction(edit self, mnemonic: [u8], yields: Type, edit line: Line) {
  op = Op.all.first_where(
    op => op.mnemonic.bytes == mnemonic and op.role is not :header | :parameter
  ) else fail line.error("expected an instruction")
  _ = @program.add(op, yields)
  if line.is_done() { return }

  var has_target = false
  loop {
    if line.is_at('@') or line.is_at('^') {
      @target(edit line)
      has_target = true
    } else if has_target {
      fail line.error("a target's arguments go in parentheses")
    } else {
      @input(edit line)
    }

    if not line.accept(",") { break }
  }
}

fn Parser.target(edit self, edit line: Line) {
  if line.is_at('@') {
    @functions.mention(line.name('@'), line, edit @program)
  } else {
    @locals.mention(line.name('^'), line, edit @program)
  }

  if not line.accept("(") or line.accept(")") { return }
  loop {
    @input(edit line)
    if not line.accept(",") { break }
  }

  line.demand(")")
}

fn Parser.input(edit self, edit line: Line) {
  if line.is_at('%') {
    @locals.mention(line.name('%'), line, edit @program)
  } else {
    operand =
      constant(line.word()) else fail line.error("expected a value, true, false or a 32-bit number")
    @program.add_operand(operand)
  }
}

fn constant(word: [u8]) -> Operand? {
  if word == "true".bytes { return :bool(true) }
  if word == "false".bytes { return :bool(false) }
  :int(try i32.of(try word.to_int()))
}

// Prints a well-formed program. Functions are numbered in order, as are the blocks and the values
// of each.
pub fn print(program: Program) -> Text {
  numbers = number_names(program)
  var out = ""
  for at, instruction in program.code {
    match instruction.op {
      :func => {
        if at > 0 { out.push('\n') }
        out.add("func @f{numbers[at]}(")
        print_parameters(program, at, numbers, edit out)
        out.add(") -> {instruction.yields.name}\n")
      }
      :block => {
        has_parameters = program.parameter_count(at) > 0
        out.add("^b{numbers[at]}")
        if has_parameters { out.push('(') }
        print_parameters(program, at, numbers, edit out)
        out.add(if has_parameters { "):\n" } else { ":\n" })
      }
      :param => {}
      else => {
        out.add("  ")
        if instruction.has_value() { out.add("%{numbers[at]}: {instruction.yields.name} = ") }
        out.add("{instruction.op.mnemonic} ")
        print_operands(program, at, numbers, edit out)
        out.push('\n')
      }
    }
  }

  out
}

fn number_names(program: Program) -> List<u32> {
  var numbers = List.filled(program.code.size, u32(0))
  var functions = u32(0), blocks = u32(0), values = u32(0)
  for at, instruction in program.code {
    if instruction.op is :func {
      numbers[at] = functions
      functions += 1
      (blocks, values) = (0, 0)
    } else if instruction.op is :block {
      blocks += 1
      numbers[at] = blocks
    } else if instruction.has_value() {
      numbers[at] = values
      values += 1
    }
  }

  numbers
}

fn print_parameters(program: Program, header: Int, numbers: [u32], edit out: Text) {
  for at in header + 1..header + 1 + program.parameter_count(header) {
    if at > header + 1 { out.add(", ") }
    out.add("%{numbers[at]}: {program.code[at].yields.name}")
  }
}

fn print_operands(program: Program, at: Int, numbers: [u32], edit out: Text) {
  var is_in_arguments = false, follows_target = false
  for index, operand in program.operands_of(at) {
    if operand is :target(_) and is_in_arguments {
      out.push(')')
      is_in_arguments = false
    }

    if follows_target and operand is not :target(_) {
      out.push('(')
      is_in_arguments = true
    } else if index > 0 {
      out.add(", ")
    }

    follows_target = operand is :target(_)
    match operand {
      :value(source) => out.add("%{numbers[source]}")
      :target(header) if program.code[header].op is :func => out.add("@f{numbers[header]}")
      :target(header) => out.add("^b{numbers[header]}")
      :int(number) => out.add("{number}")
      :bool(truth) => out.add("{truth}")
    }
  }

  if is_in_arguments { out.push(')') }
}
