// The optimization passes that a program is tested against. Each has two faults on purpose, which
// are marked "Fault" in its code. Tests turn them off, to show that it fails for no other reason.
import ./bytecode { Op, Program }
import ./passes/cse
import ./passes/dce
import ./passes/fold
import ./passes/inliner
import ./passes/peephole
import ./verifier { Problem, Verified }
import ./wrong_code { Symptom }

pub table Pass | summary: Str {
  fold         | "works out instructions whose inputs are constants"
  cse          | "reuses a value in place of working it out again"
  dce          | "removes the values and parameters that nothing needs"
  inliner      | "replaces the calls of short functions with their bodies"
  peephole     | "rewrites three patterns of arithmetic to simpler ones"
}

pub table Crash    | message: Str {
  division_by_zero | "division by zero"
  table_overflow   | "the table of values overflowed"
}

// An error has no position, so that it stays the same as the program around it shrinks.
pub type Error = crashed(Crash) | bad_output(Op, Problem) | wrong_code(Symptom)

pub fn Error.message(self) -> Text {
  match self {
    :crashed(crash) => "crash: {crash.message}"
    :bad_output(op, problem) => "bad output: {verifier.describe(op, problem)}"
    :wrong_code(symptom) => "wrong code: {symptom.message}"
  }
}

pub fn Pass.run(self, source: Verified, is_faulty: Bool) -> Program fails Crash {
  match self {
    :fold => fold.run(source, is_faulty)
    :cse => cse.run(source, is_faulty)
    :dce => dce.run(source, is_faulty)
    :inliner => inliner.run(source, is_faulty)
    :peephole => peephole.run(source, is_faulty)
  }
}

// Runs the pass and verifies its output. If it's given steps, it also looks for wrong code. Returns
// none if nothing goes wrong.
pub fn Pass.error_on(self, source: Verified, steps: Size?) -> Error? {
  output = @run(source, is_faulty: true) catch crash { return :crashed(crash) }
  verified = verifier.verify(output) catch defect { return :bad_output(defect.op, defect.problem) }
  :wrong_code(try wrong_code.find(source, verified, try steps))
}
