import ./assembly
import ./samples

test "the format, worked by hand" {
  program = assembly.parse("func @f(%a: bool) -> int\n%b: int = select %a, -3, 16\nret %b").program
  expect encode(program)
    == [0, 'w', 'b', 1, 4, 0x40, 0, 0x82, 0, 0x4e, 3, 0x04, 0x16, 0x82, 0x01, 0x13, 1, 0x04]
}

test "any program reads back the same, well formed or not" (rows: List<(Op, Type, List<Operand>)>) {
  var program = Program.new()
  for (op, yields, operands) in rows { _ = program.add(op, yields, operands) }
  expect decode(encode(program)) == program
}

test "a file that's cut short anywhere is refused" {
  bytes = encode(assembly.parse(samples.tour).program)
  expect assembly.print(decode(bytes)) == samples.tour
  for size in 0..bytes.size { expect decode(bytes[..size]) fails Damaged { .. } }
}

fn complaint(body: [u8]) -> Text {
  _ = decode(concat([magic, body])) catch e { return "{e.offset}: {e.damage.name}" }
  "none"
}

test complaint {
  [0]                                        => "none"
  [0, 0]                                     => "5: trailing_bytes"
  [0xff, 0xff, 0xff, 0xff, 0x7f]             => "9: truncated"
  [0x80]                                     => "4: bad_number"
  [1, 63, 0]                                 => "5: bad_opcode"
  [1, 0xc0, 0]                               => "5: bad_opcode"
  [1, 0x13, 1, 0x04]                         => "7: bad_operand"  // This is a value before the first instruction,
  [1, 0x13, 1, 0x13]                         => "7: bad_operand"  // a bool that's 2,
  [1, 0x13, 1, 0x82, 0x80, 0x80, 0x80, 0x40] => "7: bad_operand"  // and an int that's 2^31.
}
