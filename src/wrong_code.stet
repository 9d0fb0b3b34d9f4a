// Finds out whether a pass's output behaves as its input does, by running both.
import sha256 { Sha256 }
import ./machine { Outcome }
import ./verifier { Verified }

pub table Symptom   | message: Str {
  divides_by_zero   | "divides by zero"
  runs_out_of_steps | "runs out of steps"
  prints_other      | "prints something else"
  returns_other     | "returns something else"
}

// What's printed is kept as its SHA-256, so that a loop which prints takes no memory.
pub data Behavior { outcome: Outcome, printed: [u8; 32] }

pub fn behavior_of(source: Verified, steps: Size) -> Behavior {
  claim terminates

  var hash = Sha256.new()
  outcome = machine.run(source, steps, event => {
    if event is :prints(number) { hash.add(u32.wrap(number).le_bytes()) }
  })

  Behavior { outcome, printed: hash.digest() }
}

pub fn find(input: Verified, output: Verified, steps: Size) -> Symptom? {
  // Just the outputs that behave differently are accused, and only if the input returns.
  claim (result is not none)
    == (behavior_of(input, steps).outcome is :returns(_)
      and output.program != input.program
      and behavior_of(output, steps) != behavior_of(input, steps))

  if output.program == input.program { return none }
  expected = behavior_of(input, steps)
  if expected.outcome is not :returns(_) { return none }
  found = behavior_of(output, steps)
  if found.outcome is :divides_by_zero { return :divides_by_zero }
  if found.outcome is :runs_out_of_steps { return :runs_out_of_steps }
  if found.printed != expected.printed { return :prints_other }
  if found.outcome != expected.outcome { :returns_other } else { none }
}
