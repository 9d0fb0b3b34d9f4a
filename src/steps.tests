// Programs in which a wrong value goes through a long chain of steps, all in one function.
import random
import ./samples
import ./verifier { Verified }
import ./wrong_code

// `peephole` turns %ok0 from true to false, and so %x0 from 1 to 2. It leaves %k0 alone.
pub const goes_wrong = """
  func @main(%n: int) -> int / %less: bool = lt %n, 0 / %ok0: bool = not %less
  %x0: int = select %ok0, 1, 2 / %k0: int = add %n, 1
  """

// `fold` turns %x0 into an int.
pub const loses_type = "func @main(%n: int) -> bool / %x0: bool = eq %n, %n"

// In a step and in the ending, # is its number, and < is the number before.
pub fn program(start: Str, count: Int, ending: Str, step: fn(Int) -> Text) -> Verified {
  var text = "{start}"
  for index in 0..=count {
    code = if index < count { step(index) } else { "{ending}" }
    text.add(" / {code.replace("<", "{index}").replace("#", "{index + 1}")}")
  }

  samples.verified(text)
}

// Ways to work out a sum's next term. The last two are chains themselves.
pub table Term | code: Str {
  square       | "%t#: int = mul #, #"
  polynomial   | "%u#: int = add %n, # / %v#: int = mul %u#, %u# / %t#: int = add %v#, %u#"
  counter      | "%k#: int = add %k<, 1 / %t#: int = mul %k#, %k#"
  hash         | "%u#: int = shl %k<, 3 / %k#: int = xor %k<, %u# / %t#: int = and %k#, 255"
}

// Ways to take the term in. A wrong total stays wrong after each.
const totals: [Str] = [
  "add %x<, %t#",
  "add %t#, %x<",
  "sub %x<, %t#",
  "sub %t#, %x<",
  "xor %x<, %t#",
  "xor %t#, %x<",
  "select true, %x<, %t#",
  "select false, %t#, %x<",
]

// The total is returned, or if `is_compared`, whether it's exactly right.
pub fn sum(count: Int, term: Term, seed: u64, is_compared: Bool) -> Verified {
  var rng = random.new(seed)
  code = List.filled_by(count, _ => "{term.code} / %x#: int = {totals[rng.below(totals.size)]}")
  returned = program(goes_wrong, count, "ret %x<", index => code[index])
  if not is_compared { return returned }
  :returns(:int(total)) =
    wrong_code.behavior_of(returned, 100_000).outcome else panic("a sum returns")

  ending = "%same: bool = eq %x<, {total} / %r: int = select %same, 1, 0 / ret %r"
  program(goes_wrong, count, ending, index => code[index])
}

// Ways to pass on a truth value, which `fold` sees through.
pub table Pick | code: Str {
  move         | "copy %x<"
  if_true      | "select true, %x<, false"
  if_false     | "select false, false, %x<"
  over_other   | "select false, %other, %x<"
}

pub type Picks = List<Pick> where it.size > 0

pub fn picks(count: Int, kinds: Picks) -> Verified {
  start = "{loses_type} / %other: bool = lt %n, 5"
  program(start, count, "ret %x<", index => "%x#: bool = {kinds[index % kinds.size].code}")
}

// Ways to pass on a truth value, so that a wrong one stays wrong. %c# is true, and %d# is false.
pub table Check | code: Str {
  and_then      | "branch %ok<, ^t#, ^j#(false) / ^t#: / jump ^j#(%c#) / ^j#(%ok#: bool):"
  and_after     | "branch %c#, ^t#, ^j#(false) / ^t#: / jump ^j#(%ok<) / ^j#(%ok#: bool):"
  or_else       | "branch %ok<, ^j#(true), ^t# / ^t#: / jump ^j#(%d#) / ^j#(%ok#: bool):"
  negated       | "branch %ok<, ^j#(false), ^j#(true) / ^j#(%ok#: bool):"
  between       | "branch %c#, ^t#, ^j#(false) / ^t#: / branch %ok<, ^j#(%c#), ^j#(false) / ^j#(%ok#: bool):"
  two_arms      | "branch %ok<, ^t#, ^e# / ^t#: / jump ^j#(%c#) / ^e#: / jump ^j#(%d#) / ^j#(%ok#: bool):"
  joined_int    | "branch %ok<, ^j#(#), ^j#(0) / ^j#(%i#: int): / %ok#: bool = eq #, %i#"
  selected      | "%ok#: bool = select %ok<, %c#, false"
  selected_int  | "%i#: int = select %ok<, 1, 0 / %ok#: bool = eq %i#, 1"
}

pub type Checks = List<Check> where it.size > 0

// Ways for the last truth value to show.
pub table Use | code: Str {
  returned    | "%shown: int = select %ok<, 1, 0 / ret %shown"
  printed     | "branch %ok<, ^yes, ^no / ^yes: / print 1 / ret 0 / ^no: / ret 0"
}

pub fn checks(count: Int, kinds: Checks, use: Use) -> Verified {
  program(goes_wrong, count, use.code, index => {
    "%c#: bool = lt %n, # / %d#: bool = lt #, %n / {kinds[index % kinds.size].code}"
  })
}
