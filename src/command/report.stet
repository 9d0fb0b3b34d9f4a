// How the commands tell the user of their outcome.
import io
import ../machine { Outcome }

// The exit codes. The first is for a pass that fails in `run`, or that doesn't in `reduce`, and for
// a program that doesn't return in `exec`.
pub const verdict_code: u8 = 1
pub const trouble_code: u8 = 2
pub const out_of_budget_code: u8 = 3

// Why a command couldn't do its work, in words for the user.
pub data Trouble { message: Text }

// Standard error is the input file, so even a message would change it.
pub data NowhereToReport {}

// A pass that doesn't fail on a program is only cleared of wrong code if that program returns.
pub fn report_uncompared(outcome: Outcome) {
  if outcome is not :returns(_) { io.print_error("not compared: {outcome.message()}") }
}
