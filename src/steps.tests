// Programs in which a wrong value goes through a long chain of steps, all in one function.
import ./samples
import ./verifier { Verified }

// `peephole` turns %ok0 from true to false, and so %x0 from 1 to 2.
pub const goes_wrong = """
  func @main(%n: int) -> int / %less: bool = lt %n, 0 / %ok0: bool = not %less
  %x0: int = select %ok0, 1, 2
  """

// `fold` turns %x0 into an int.
pub const loses_type = "func @main(%n: int) -> bool / %x0: bool = eq %n, %n"

// In a step and in the ending, # is its number, and < is the number before.
pub fn program(start: Str, count: Int, ending: Str, step: fn(Int) -> Text) -> Verified {
  var text = "{start}"
  for index in 0..=count {
    code = if index < count { step(index) } else { "{ending}" }
    text.add(" / {code.replace("<", "{index}").replace("#", "{index + 1}")}")
  }

  samples.verified(text)
}
