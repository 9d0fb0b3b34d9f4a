// Chains in one function, whose links each work out a value from the one before.
import random
import ./chains { chain, shrunk_size, tiny }
import ./samples
import ./wrong_code

// `peephole` turns %ok0 from true to false, and so %x0 from 1 to 2. It leaves %k0 alone.
const goes_wrong = """
  func @main(%n: int) -> int / %less: bool = lt %n, 0 / %ok0: bool = not %less
  %x0: int = select %ok0, 1, 2 / %k0: int = add %n, 1
  """

// `fold` turns %x0 into an int.
const loses_type = "func @main(%n: int) -> bool / %x0: bool = eq %n, %n"

fn returned_by(text: Str) -> i32 {
  outcome = wrong_code.behavior_of(samples.verified(text), 100_000).outcome
  :returns(:int(number)) = outcome else panic("the program returns an int")
  number
}

// ## A crash that needs a value to be worked out

fn counting_to_zero(start: Str, length: Int, returned: Str) -> Text {
  chain(start, length, "%ratio: int = div 7, %s< / ret {returned}", _ => "%s#: int = add %s<, 1")
}

test "a long sum that has to come to zero is shortened" {
  sum = counting_to_zero("func @f -> int / %s0: int = copy -300", 300, "%ratio")
  expect shrunk_size(sum, :fold, budget: 100) == 4
}

test "a long sum is shortened though it starts from a value less itself" {
  start = "func @f(%n: int) -> int / %zero: int = sub %n, %n / %s0: int = sub %zero, 300"
  expect shrunk_size(counting_to_zero(start, 300, "%ratio"), :fold, budget: 200) == 4
}

// Ways to pass on a number, which `fold` sees through.
table Move | code: Str {
  move     | "copy %v<"
  if_true  | "select true, %v<, 3"
  if_false | "select false, 3, %v<"
}

type Moves = List<Move> where it.size > 0

// `fold` only fails on these programs if it follows the whole chain. That's of moves, and then, for
// the crash, of sums that start where the chain's two ends cancel out.
test "a chain that fold follows takes far fewer tests than it has links" (
  moves: Moves,
  cancel: Bool?,
) {
  set_time_limit(120s)
  length = 500
  end = if cancel is some(by_xor) {
    "%zero: int = {if by_xor { "xor" } else { "sub" }} %v0, %v< / %s0: int = sub %zero, {length}"
  } else {
    "%same: bool = eq %v0, %v< / ret %same"
  }

  moved = chain("func @f(%n: int) -> bool / %v0: int = mul %n, %n", length, end, index => {
    "%v#: int = {moves[index % moves.size].code}"
  })

  text = if cancel is none { moved } else { counting_to_zero(moved, length, "true") }
  expect shrunk_size(text, :fold, budget: 250) <= 5
}

// ## Bad output that's passed on

// Ways to pass on a truth value, which `fold` sees through.
table Pick   | code: Str {
  move       | "copy %x<"
  if_true    | "select true, %x<, false"
  if_false   | "select false, false, %x<"
  over_other | "select false, %other, %x<"
}

type Picks = List<Pick> where it.size > 0

test "bad output shrinks, whichever inputs it's passed on by" (picks: Picks) {
  set_time_limit(120s)
  text = chain("{loses_type} / %other: bool = lt %n, 5", 1000, "ret %x<", index => {
    "%x#: bool = {picks[index % picks.size].code}"
  })

  expect shrunk_size(text, :fold) <= tiny
}

// This input once used up the budget. Each letter is a select, which passes the value on by its
// side for true or for false. They were drawn at random, so that no long run takes one side, and a
// cut that forwards the same input at each site fails on nearly every batch.
test "bad output is followed through selects that take either side" {
  sides = """
    tfftttffttftfttftffttfftttttttttttttffftffttffftfftfffffttfttfffttfffttttff
    fttffffftfffttfftfffffffttfftftttfffttttffffftfftttfttftttfttfttttttttfftff
    tttftffftffftftftfttfftftfftttftffftfffftttftttftttfftttffttffftfftftfttftf
    fftttfffftftttffftfftftttfffttfftfttfttfttttftftffttttfttftftttfffttffffftf
    """.replace("\n", "")
  text = chain(loses_type, sides.size, "ret %x<", index => {
    pick: Pick = if sides[index] == 't' { :if_true } else { :if_false }
    "%x#: bool = {pick.code}"
  })

  expect shrunk_size(text, :fold) <= tiny
}

// ## Wrong code with a number

// Ways to work out a sum's next term. The last two are chains themselves.
table Term   | code: Str {
  square     | "%t#: int = mul #, #"
  polynomial | "%u#: int = add %n, # / %v#: int = mul %u#, %u# / %t#: int = add %v#, %u#"
  counter    | "%k#: int = add %k<, 1 / %t#: int = mul %k#, %k#"
  hash       | "%u#: int = shl %k<, 3 / %k#: int = xor %k<, %u# / %t#: int = and %k#, 255"
}

// Ways to take the term in. A wrong total stays wrong after each.
const totals: [Str] = [
  "add %x<, %t#",
  "add %t#, %x<",
  "sub %x<, %t#",
  "sub %t#, %x<",
  "xor %x<, %t#",
  "xor %t#, %x<",
  "select true, %x<, %t#",
  "select false, %t#, %x<",
]

test "a sum is shortened though its total is the first input and the second in turn" {
  sum = chain(goes_wrong, 300, "ret %x<", index => {
    "{Term.square.code} / %x#: int = {if index % 2 == 0 { "add %x<, %t#" } else { "add %t#, %x<" }}"
  })

  expect shrunk_size(sum, :peephole) <= tiny
}

// The total is returned, or if `is_compared`, whether it's exactly right.
test "a sum shrinks, whatever its terms and the order of its inputs" (
  term: Term,
  seed: u64,
  is_compared: Bool,
) {
  set_time_limit(120s)
  var rng = random.new(seed)
  links = List.filled_by(300, _ => "{term.code} / %x#: int = {totals[rng.below(totals.size)]}")
  var sum = chain(goes_wrong, links.size, "ret %x<", index => links[index])
  if is_compared {
    end = "%same: bool = eq %x<, {returned_by(sum)} / %r: int = select %same, 1, 0 / ret %r"
    sum = chain(goes_wrong, links.size, end, index => links[index])
  }

  expect shrunk_size(sum, :peephole) <= tiny
}

// No cut of the loop leaves its sum as it is, and nothing works that out without running it.
test "a number that a loop works out is replaced with its value" {
  start = "jump ^x(9, 1) / ^x(%i: int, %v0: int):"
  end = "%j: int = sub %i, 1 / %z: bool = eq %j, 0 / branch %z, ^y, ^x(%j, %v<) / ^y:"
  body = chain(start, 20, end, _ => "%m#: int = mul %v<, 31 / %v#: int = add %m#, %i")
  sum = returned_by("func @f -> int / {body} / ret %v20")
  text = "func @f -> bool / {body} / %a: bool = lt %v20, {sum} / %b: bool = not %a / ret %b"
  expect shrunk_size(text, :peephole, steps: 1000) == 4
}

// ## Wrong code with a truth value

// Ways to pass on a truth value, so that a wrong one stays wrong. %c# is true, and %d# is false.
table Check    | code: Str {
  and_then     | "branch %ok<, ^t#, ^j#(false) / ^t#: / jump ^j#(%c#) / ^j#(%ok#: bool):"
  and_after    | "branch %c#, ^t#, ^j#(false) / ^t#: / jump ^j#(%ok<) / ^j#(%ok#: bool):"
  or_else      | "branch %ok<, ^j#(true), ^t# / ^t#: / jump ^j#(%d#) / ^j#(%ok#: bool):"
  negated      | "branch %ok<, ^j#(false), ^j#(true) / ^j#(%ok#: bool):"
  between      | "branch %c#, ^t#, ^j#(false) / ^t#: / branch %ok<, ^j#(%c#), ^j#(false) / ^j#(%ok#: bool):"
  two_arms     | "branch %ok<, ^t#, ^e# / ^t#: / jump ^j#(%c#) / ^e#: / jump ^j#(%d#) / ^j#(%ok#: bool):"
  joined_int   | "branch %ok<, ^j#(#), ^j#(0) / ^j#(%i#: int): / %ok#: bool = eq #, %i#"
  selected     | "%ok#: bool = select %ok<, %c#, false"
  selected_int | "%i#: int = select %ok<, 1, 0 / %ok#: bool = eq %i#, 1"
}

type Checks = List<Check> where it.size > 0

// Ways for the last truth value to show.
pub table Use | code: Str {
  returned    | "%shown: int = select %ok<, 1, 0 / ret %shown"
  printed     | "branch %ok<, ^yes, ^no / ^yes: / print 1 / ret 0 / ^no: / ret 0"
}

test "a chain of short-circuit checks doesn't keep its branches" {
  check = """
    branch %ok<, ^t#, ^j#(false) / ^t#: / %c#: bool = lt %n, # / jump ^j#(%c#) / ^j#(%ok#: bool):
    """
  text = chain(goes_wrong, each(20, 100), Use.returned.code, _ => check)
  expect shrunk_size(text, :peephole) <= tiny
}

test "a flag that's kept as an int doesn't keep its chain" {
  flag = "%c#: bool = eq %x<, 1 / %x#: int = select %c#, 1, 0"
  expect shrunk_size(chain(goes_wrong, each(20, 100), "ret %x<", _ => flag), :peephole) <= tiny
}

test "a wrong truth value's chain shrinks, however it's passed on" (checks: Checks, use: Use) {
  set_time_limit(120s)
  text = chain(goes_wrong, 100, use.code, index => {
    "%c#: bool = lt %n, # / %d#: bool = lt #, %n / {checks[index % checks.size].code}"
  })

  expect shrunk_size(text, :peephole) <= tiny
}
