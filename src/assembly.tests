import ./samples

test "a program is printed as it was read" {
  expect print(parse(samples.tour).program) == samples.tour
  expect print(parse("").program) == ""
}

test "names, spacing and comments don't matter" {
  listing = parse("; top\r\n\nfunc @go( %n:int )->int ; why\r\n\tjump ^end( )\n^end():\nret %n")
  expect print(listing.program) == "func @f0(%0: int) -> int\n  jump ^b1\n^b1:\n  ret %0\n"
  expect listing.lines == [3, 3, 4, 5, 6]
}

test "a name stands for its instruction's position" {
  program = parse("func @f(%a: int) -> int\n%b: int = call @f(%a)\nret %b").program
  expect program.code.map(instruction => instruction.op) == [:func, :param, :call, :ret]
  expect program.operands == [:target(0), :value(1), :value(2)]
}

fn complaint(body: Str) -> Text {
  _ = parse("func @f(%a: int) -> int\n{body}") catch e { return "{e.line}: {e.message}" }
  "none"
}

test complaint {
  "ret %b"                        => "2: %b isn't defined"
  "jump ^b"                       => "2: ^b isn't defined"
  "%b: int = call @g"             => "2: @g isn't defined"
  "ret 0\nfunc @g -> int\nret %a" => "4: %a isn't defined"
  "%a: int = copy 1"              => "2: %a is defined twice"
  "^b:\n^b:"                      => "3: ^b is defined twice"
  "func @f -> int"                => "2: @f is defined twice"
  "%b: void = copy 1"             => "2: expected int or bool"
  "%b = copy 1"                   => "2: expected ':'"
  "%: int = copy 1"               => "2: expected a name that starts with '%'"
  "%b: int = param"               => "2: expected an instruction"
  "halt"                          => "2: expected an instruction"
  "ret 2147483648"                => "2: expected a value, true, false or a 32-bit number"
  "jump ^b(^b)"                   => "2: expected a value, true, false or a 32-bit number"
  "jump ^b(1"                     => "2: expected ')'"
  "jump ^b, 1"                    => "2: a target's arguments go in parentheses"
  "ret 1 2"                       => "2: expected the end of the line"
}
