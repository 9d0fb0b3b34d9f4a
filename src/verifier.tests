import ./assembly
import ./samples

fn verdict(program: Program) -> Text {
  _ = verify(program) catch e { return "{e.op.mnemonic} {e.problem.name}" }
  "well formed"
}

fn verdict_on(body: Str) -> Text {
  verdict(assembly.parse("func @f(%a: int, %c: bool) -> int\n{body.replace(" / ", "\n")}").program)
}

expect verdict(Program.new()) == "well formed"
expect verdict(assembly.parse(samples.tour).program) == "well formed"
expect verdict(assembly.parse("ret 0").program) == "ret outside_function"

test verdict_on {
  "ret %a"                                    => "well formed"
  "ret 0 / ret 0"                             => "ret after_terminator"
  "print 1"                                   => "print unterminated"
  "print 1 / ^b: / ret 0"                     => "print unterminated"
  "ret 0 / ^b: / jump ^b"                     => "block unreachable"
  "ret"                                       => "ret operand_count"
  "ret %c"                                    => "ret operand_type"
  "%x: int = ret 0"                           => "ret result_type"
  "add 1, 2 / ret 0"                          => "add result_type"
  "%x: int = lt 1, 2 / ret 0"                 => "lt result_type"
  "%x: int = add 1, true / ret 0"             => "add operand_type"
  "%x: bool = not 1 / ret 0"                  => "not operand_type"
  "%x: int = copy %c / ret 0"                 => "copy operand_type"
  "%x: int = select %a, 1, 2 / ret 0"         => "select operand_type"
  "%x: int = select %c, 1, %c / ret 0"        => "select operand_type"
  "%x: int = copy @f / ret 0"                 => "copy bad_target"
  "%x: int = copy %x / ret 0"                 => "copy undominated"
  "print %x / %x: int = copy 1 / ret 0"       => "print undominated"
  "%x: int = call @f(1) / ret 0"              => "call operand_count"
  "%x: int = call @f(1, 2) / ret 0"           => "call operand_type"
  "%x: bool = call @f(1, true) / ret 0"       => "call result_type"
  "%x: int = call ^b / jump ^b / ^b: / ret 0" => "call bad_target"
  "jump @f(1, true)"                          => "jump bad_target"
  "jump 1"                                    => "jump bad_target"
  "jump ^b(1) / ^b: / ret 0"                  => "jump operand_count"
  "branch %c, ^b / ^b: / ret 0"               => "branch bad_target"
  "branch %c, %c, ^b, ^b / ^b: / ret 0"       => "branch bad_target"
  "branch %a, ^b, ^b / ^b: / ret 0"           => "branch operand_type"
  "branch %c, ^b(1), ^b(true) / ^b(%x: int): / ret 0" => "branch operand_type"
  "branch %c, ^b, ^d / ^b: / %x: int = copy 1 / jump ^d / ^d: / ret %x" => "ret undominated"
  "jump ^b / ^d: / ret %x / ^b: / %x: int = copy 1 / jump ^d" => "well formed"
}

// Text can't say these things, but a binary file or a pass can.
test "operands that point at the wrong place" {
  var program = assembly.parse("func @f(%a: int) -> int\nret %a\nfunc @g -> int\nret 0").program
  for (operand, expected) in [
    (Operand.value(1), "ret foreign_value"),
    (:value(2), "ret missing_value"),
    (:value(3), "ret missing_value"),
    (:value(5), "ret missing_value"),
    (:target(5), "ret bad_target"),
  ] {
    program.set_operand(1, operand)
    expect verdict(program) == expected
  }
}

test "a jump into another function" {
  var program = assembly.parse("func @f -> int\njump ^b\n^b:\nret 0").program
  _ = program.add(:func, :int)
  _ = program.add(:jump, :void, [:target(2)])
  expect verdict(program) == "jump bad_target"
}

test "a parameter in the middle of a block" {
  var program = assembly.parse("func @f -> int\nprint 1").program
  _ = program.add(:param, :int)
  expect verdict(program) == "param late_parameter"
}
