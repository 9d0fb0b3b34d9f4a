// The search's own rules. For how well it shrinks long chains, see chains.tests.
import random
import ./generator
import ./plain_machine
import ./runnable
import ./samples

const max_steps = 1000

// Tries every single cut afresh, with no memory of earlier candidates.
fn can_shrink(source: Verified, pass: Pass) -> Bool {
  is_wrong_code = pass.error_on(source, max_steps) is some(:wrong_code(_))
  run = if is_wrong_code { history.of(source, max_steps) } else { none }
  Kind.all.any(kind => cuts.sites(source, run, kind).any(site => {
    pass.error_on(verifier.verify(cuts.apply(source, run, kind, [site])), max_steps)
      == pass.error_on(source, max_steps)
  }))
}

test "a search keeps its rules" (pass: Pass, seed: u64, small_budget: u8?) {
  set_time_limit(120s)
  follow_search(generator.generate(seed, 8, 3), pass, small_budget)
}

test "a search for wrong code keeps them too" (seed: u64, small_budget: u8?) {
  set_time_limit(120s)
  var rng = random.new(seed)
  loop {
    input = runnable.generate(rng.next(), 4, 5)
    if Pass.peephole.error_on(input, max_steps) is none { continue }
    follow_search(input, :peephole, small_budget)
    return
  }
}

// Follows a whole search from outside, and checks each of its rules.
fn follow_search(input: Verified, pass: Pass, small_budget: u8?) {
  budget = small_budget.map(small => Int(small)) else 100_000
  var search = Search.start(input, pass, budget, max_steps) catch _ {
    expect pass.error_on(input, max_steps) is none
    return
  }

  var best = input.program, tested = Set<List<u8>>()
  ending = search.reduce(trial => {
    candidate = trial.candidate.program
    expect verifier.verify(candidate) succeeds
    expect size.of(candidate).is_below(size.of(best))
    expect not tested.has(binary.encode(candidate))
    tested.add(binary.encode(candidate))
    expect trial.is_accepted == (trial.error == pass.error_on(input, max_steps))
    if trial.is_accepted { best = candidate }
  })

  expect search.best.program == best
  expect pass.error_on(search.best, max_steps) == pass.error_on(input, max_steps)
  if search.error is :wrong_code(_) {
    expect plain_machine.run(best, max_steps).outcome is :returns(_)
  }

  expect search.tests == tested.size <= budget
  match ending {
    :minimal => expect not can_shrink(search.best, pass)
    :out_of_budget => expect search.tests == budget
  }
}

pub fn reduced(
  text: Str,
  pass: Pass,
  budget: Size = 1000,
  steps: Size = max_steps,
) -> (Search, Ending) {
  var search = Search.start(samples.verified(text), pass, budget, steps)
  ending = search.reduce(_ => {})
  (search, ending)
}

// The crash hides the bad output, which has a smaller example.
const two_faults = """
  func @f(%n: int) -> bool / %a: bool = eq %n, %n / ret %a
  func @g -> int / %zero: int = sub 7, 7 / %b: int = div 12, %zero / print %b / ret %b
  """

test "a smaller program that fails in another way isn't accepted" {
  (search, ending) = reduced(two_faults, :fold)
  expect ending == :minimal
  expect search.best.program
    == samples.program("func @g -> int / %zero: int = sub 0, 0 / %b: int = div 0, %zero / ret 0")
  expect search.recalled > 0
}

test "a budget that's just enough doesn't run out" {
  needed = reduced(two_faults, :fold).0.tests
  expect reduced(two_faults, :fold, needed).1 == :minimal
  expect reduced(two_faults, :fold, needed - 1).1 == :out_of_budget
  expect reduced(two_faults, :fold, 0).0.best.program == samples.program(two_faults)
}

data Stop {}

test "a search stops at the test whose observer fails" {
  last = each(1..=12)
  var search = Search.start(samples.verified(two_faults), :fold, budget: 1000, max_steps)
  expect search.reduce(trial => if trial.number == last { fail Stop {} }) fails Stop {}
  expect search.tests == last
}
