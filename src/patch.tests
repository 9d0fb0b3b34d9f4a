import ./generator
import ./samples

fn patched(text: Str, change: fn(edit Patch)) -> Program {
  source = samples.verified(text)
  var patch = Patch.new(source)
  change(edit patch)
  patch.apply()
}

test "an empty patch changes nothing" (seed: u64) {
  source = generator.generate(seed, 3, 5)
  var patch = Patch.new(source)
  expect patch.apply() == source.program
}

test "a chain of replacements is followed to its end" {
  text = "func @f(%a: int) -> int / %b: int = copy %a / %c: int = copy %b / print %c / ret %c"
  expect patched(text, (edit patch) => {
    patch.replace(3, :value(2))
    patch.replace(2, :value(1))
  }) == samples.program("func @f(%a: int) -> int / print %a / ret %a")
}

test "a parameter takes its arguments with it" {
  text = """
    func @f(%a: int, %b: int) -> int / %c: int = call @f(1, 2) / branch true, ^x(3, 4), ^x(5, %a)
    ^x(%d: int, %e: int): / ret %e
    """
  expect patched(text, (edit patch) => {
    patch.replace(1, :int(9))
    patch.remove(6)
  })
    == samples.program("""
      func @f(%b: int) -> int / %c: int = call @f(2) / branch true, ^x(4), ^x(9)
      ^x(%e: int): / ret %e
      """)
}

const fork = "func @f -> bool / branch true, ^x(1), ^y / ^x(%a: int): / ret true / ^y: / jump ^x(2)"

test "blocks that are cut off are dropped" {
  expect patched(fork, (edit patch) => patch.take_edge(1, true))
    == samples.program("func @f -> bool / jump ^x(1) / ^x(%a: int): / ret true")
  expect patched(fork, (edit patch) => patch.return_early(1))
    == samples.program("func @f -> bool / ret false")
  expect patched(fork, (edit patch) => patch.remove(0)) == Program.new()
}

test "a bypassed block's edges take its arguments" {
  expect patched(fork, (edit patch) => patch.bypass(5))
    == samples.program("func @f -> bool / branch true, ^x(1), ^x(2) / ^x(%a: int): / ret true")
}

test "merged blocks follow their jumps, whatever order they were in" {
  text =
    "func @f -> int / jump ^x(1) / ^y(%b: int): / ret %b / ^x(%a: int): / print %a / jump ^y(%a)"
  expect patched(text, (edit patch) => {
    patch.merge(1)
    patch.merge(8)
  }) == samples.program("func @f -> int / print 1 / ret 1")
}

test "a use of a removed value is left for the verifier to find" {
  broken = patched("func @f -> int / %a: int = copy 1 / ret %a", (edit patch) => patch.remove(1))
  expect verifier.verify(broken) fails verifier.Defect { problem: :missing_value, .. }
}
