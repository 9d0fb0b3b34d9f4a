import random
import ./chains
import ./generator
import ./plain_machine
import ./runnable
import ./samples
import ./steps

const max_steps = 1000

// Tries every single cut afresh, with no memory of earlier candidates.
fn can_shrink(source: Verified, pass: Pass) -> Bool {
  is_wrong_code = pass.error_on(source, max_steps) is some(:wrong_code(_))
  run = if is_wrong_code { history.of(source, max_steps) } else { none }
  Kind.all.any(kind => cuts.sites(source, run, kind).any(site => {
    pass.error_on(verifier.verify(cuts.apply(source, run, kind, [site])), max_steps)
      == pass.error_on(source, max_steps)
  }))
}

test "a search keeps its rules" (pass: Pass, seed: u64, small_budget: u8?) {
  set_time_limit(120s)
  follow_search(generator.generate(seed, 8, 3), pass, small_budget)
}

test "a search for wrong code keeps them too" (seed: u64, small_budget: u8?) {
  set_time_limit(120s)
  var rng = random.new(seed)
  loop {
    input = runnable.generate(rng.next(), 4, 5)
    if Pass.peephole.error_on(input, max_steps) is none { continue }
    follow_search(input, :peephole, small_budget)
    return
  }
}

// Follows a whole search from outside, and checks each of its rules.
fn follow_search(input: Verified, pass: Pass, small_budget: u8?) {
  budget = small_budget.map(small => Int(small)) else 100_000
  var search = Search.start(input, pass, budget, max_steps) catch _ {
    expect pass.error_on(input, max_steps) is none
    return
  }

  var best = input.program, tested = Set<List<u8>>()
  ending = search.reduce(trial => {
    candidate = trial.candidate.program
    expect verifier.verify(candidate) succeeds
    expect size.of(candidate).is_below(size.of(best))
    expect not tested.has(binary.encode(candidate))
    tested.add(binary.encode(candidate))
    expect trial.is_accepted == (trial.error == pass.error_on(input, max_steps))
    if trial.is_accepted { best = candidate }
  })

  expect search.best.program == best
  expect pass.error_on(search.best, max_steps) == pass.error_on(input, max_steps)
  if search.error is :wrong_code(_) {
    expect plain_machine.run(best, max_steps).outcome is :returns(_)
  }

  expect search.tests == tested.size <= budget
  match ending {
    :minimal => expect not can_shrink(search.best, pass)
    :out_of_budget => expect search.tests == budget
  }
}

fn reduced(text: Str, pass: Pass, budget: Size = 1000) -> (Search, Ending) {
  var search = Search.start(samples.verified(text), pass, budget, max_steps)
  ending = search.reduce(_ => {})
  (search, ending)
}

// The crash hides the bad output, which has a smaller example.
const two_faults = """
  func @f(%n: int) -> bool / %a: bool = eq %n, %n / ret %a
  func @g -> int / %zero: int = sub 7, 7 / %b: int = div 12, %zero / print %b / ret %b
  """

test "a smaller program that fails in another way isn't accepted" {
  (search, ending) = reduced(two_faults, :fold)
  expect ending == :minimal
  expect search.best.program
    == samples.program("func @g -> int / %zero: int = sub 0, 0 / %b: int = div 0, %zero / ret 0")
  expect search.recalled > 0
}

test "a budget that's just enough doesn't run out" {
  needed = reduced(two_faults, :fold).0.tests
  expect reduced(two_faults, :fold, needed).1 == :minimal
  expect reduced(two_faults, :fold, needed - 1).1 == :out_of_budget
  expect reduced(two_faults, :fold, 0).0.best.program == samples.program(two_faults)
}

data Stop {}

test "a search stops at the test whose observer fails" {
  last = each(1..=12)
  var search = Search.start(samples.verified(two_faults), :fold, budget: 1000, max_steps)
  expect search.reduce(trial => if trial.number == last { fail Stop {} }) fails Stop {}
  expect search.tests == last
}

test "a long sum that has to come to zero is shortened" {
  var text = "func @f -> int / %v0: int = copy -300"
  for step in 1..=300 { text.add(" / %v{step}: int = add %v{step - 1}, 1") }
  (search, ending) = reduced("{text} / %ratio: int = div 7, %v300 / ret %ratio", :fold, budget: 100)
  expect ending == :minimal and search.best.program.code.size == 4
}

test "a long sum is shortened though it starts from a value less itself" {
  var text = "func @f(%n: int) -> int / %zero: int = sub %n, %n / %v0: int = sub %zero, 300"
  for step in 1..=300 { text.add(" / %v{step}: int = add %v{step - 1}, 1") }
  (search, ending) = reduced("{text} / %ratio: int = div 7, %v300 / ret %ratio", :fold, budget: 200)
  expect ending == :minimal and search.best.program.code.size == 4
}

// Ways to pass a value on, which fold sees through.
type Link = move | select_true | select_false

type Links = List<Link> where it.size > 0

// fold only fails on these programs if it follows the whole chain. That's of links, and then, for
// the crash, of sums that start where the chain's two ends cancel out.
test "a chain that fold follows takes far fewer tests than it has steps" (
  links: Links,
  cancel: Bool?,
) {
  set_time_limit(120s)
  steps = 500
  var text = "func @f(%n: int) -> bool / %v0: int = mul %n, %n"
  for step in 0..steps {
    link = match links[step % links.size] {
      :move => "copy %v{step}"
      :select_true => "select true, %v{step}, 3"
      :select_false => "select false, 3, %v{step}"
    }

    text.add(" / %v{step + 1}: int = {link}")
  }

  if cancel is some(by_xor) {
    text.add(" / %zero: int = {if by_xor { "xor" } else { "sub" }} %v0, %v{steps}")
    text.add(" / %s0: int = sub %zero, {steps}")
    for step in 0..steps { text.add(" / %s{step + 1}: int = add %s{step}, 1") }
    text.add(" / %ratio: int = div 7, %s{steps} / ret true")
  } else {
    text.add(" / %same: bool = eq %v0, %v{steps} / ret %same")
  }

  (search, ending) = reduced(text, :fold, budget: 250)
  expect ending == :minimal and search.best.program.code.size <= 5
}

// No cut of the loop leaves its sum as it is, and nothing works that out without running it.
test "a number that a loop works out is replaced with its value" {
  var text = "func @f -> bool / jump ^x(9, 1) / ^x(%i: int, %v0: int):"
  for step in 0..20 {
    text.add(" / %m{step}: int = mul %v{step}, 31 / %v{step + 1}: int = add %m{step}, %i")
  }

  text.add(" / %j: int = sub %i, 1 / %z: bool = eq %j, 0 / branch %z, ^y, ^x(%j, %v20) / ^y:")
  :returns(:int(sum)) = wrong_code.behavior_of(
    samples.verified("{text.replace("-> bool", "-> int")} / ret %v20"),
    max_steps,
  ).outcome else panic("the loop ends")

  (search, ending) =
    reduced("{text} / %a: bool = lt %v20, {sum} / %b: bool = not %a / ret %b", :peephole)
  expect ending == :minimal and search.best.program.code.size == 4
}

test "an exact number that's passed down a chain doesn't keep the chain" {
  set_time_limit(120s)
  input = chains.chain(60, each(chains.Order.all), each(chains.Link.all), each(chains.Top.all))
  var search = Search.start(input, :peephole, budget: 300, steps: 10_000)
  expect search.reduce(_ => {}) == :minimal
  expect search.best.program.code.size <= 12
}

// Each function also has a way out that isn't taken, and a caller that never runs.
fn passing_down_a_wrong_number(length: Int, last_body: Str) -> Text {
  var text = "func @main -> bool / %m: int = mul 65536, 65536 / %x: int = div %m, 65536"
  for index in 0..length {
    text.add(" / %bad: bool = lt %x, 0 / branch %bad, ^no, ^go / ^no: / ret false / ^go:")
    text.add(" / %y: int = add %x, 1 / %r: bool = call @f{index}(%y) / ret %r")
    text.add(" / func @idle{index} -> bool / %r: bool = call @f{index}(0) / ret %r")
    text.add(" / func @f{index}(%x: int) -> bool")
  }

  "{text} / {last_body}"
}

test "a wrong number that's passed down a chain doesn't keep the chain" {
  text = passing_down_a_wrong_number(100, "print %x / ret true")
  (search, ending) = reduced(text, :peephole, budget: 300)
  expect ending == :minimal and search.best.program.code.size == 5
}

test "a wrong number that's compared with the exact one doesn't keep its chain" {
  text = passing_down_a_wrong_number(100, "%same: bool = eq %x, 100 / ret %same")
  (search, ending) = reduced(text, :peephole, budget: 300)
  expect ending == :minimal and search.best.program.code.size <= 6
}

// A chain that the failure doesn't need has to end as minimal and tiny, within 1,000 tests.
fn check_shrinks(input: Verified, pass: Pass) {
  var search = Search.start(input, pass, budget: 1000, steps: 100_000)
  ending = search.reduce(_ => {})
  expect search.best.program.code.size <= 20
  expect ending == :minimal
}

test "a sum is shortened though its total is the first input and the second in turn" {
  sum = steps.program(steps.goes_wrong, 300, "ret %x<", index => {
    "%t#: int = mul #, # / %x#: int = add {if index % 2 == 0 { "%x<, %t#" } else { "%t#, %x<" }}"
  })

  check_shrinks(sum, :peephole)
}

test "bad output is followed through selects that take either side" {
  sides = """
    tfftttffttftfttftffttfftttttttttttttffftffttffftfftfffffttfttfffttfffttttff
    fttffffftfffttfftfffffffttfftftttfffttttffffftfftttfttftttfttfttttttttfftff
    tttftffftffftftftfttfftftfftttftffftfffftttftttftttfftttffttffftfftftfttftf
    fftttfffftftttffftfftftttfffttfftfttfttfttttftftffttttfttftftttfffttffffftf
    """.replace("\n", "")
  selects = steps.program(steps.loses_type, 300, "ret %x<", index => {
    "%x#: bool = select {if sides[index] == 't' { "true, %x<, false" } else { "false, false, %x<" }}"
  })

  check_shrinks(selects, :fold)
}

test "a sum shrinks, whatever its terms and the order of its inputs" (
  term: steps.Term,
  seed: u64,
  is_compared: Bool,
) {
  set_time_limit(120s)
  check_shrinks(steps.sum(300, term, seed, is_compared), :peephole)
}

test "bad output shrinks, whichever inputs it's passed on by" (kinds: steps.Picks) {
  set_time_limit(120s)
  check_shrinks(steps.picks(1000, kinds), :fold)
}

test "a chain of short-circuit checks doesn't keep its branches" {
  check = """
    branch %ok<, ^t#, ^j#(false) / ^t#: / %c#: bool = lt %n, # / jump ^j#(%c#) / ^j#(%ok#: bool):
    """
  ending = "%r: int = select %ok<, 1, 0 / ret %r"
  check_shrinks(steps.program(steps.goes_wrong, each(20, 100), ending, _ => check), :peephole)
}

test "a flag that's kept as an int doesn't keep its chain" {
  flag = "%c#: bool = eq %x<, 1 / %x#: int = select %c#, 1, 0"
  check_shrinks(steps.program(steps.goes_wrong, each(20, 100), "ret %x<", _ => flag), :peephole)
}

test "a wrong truth value's chain shrinks, however it's passed on" (
  kinds: steps.Checks,
  use: steps.Use,
) {
  set_time_limit(120s)
  check_shrinks(steps.checks(100, kinds, use), :peephole)
}

test "a chain of bool functions under an int function shrinks" {
  top = "func @main -> int / %r: int = call @f0(7) / print %r / ret 0"
  chain =
    chains.answering(100, chains.Fault.ties.code, index => if index == 0 { :int } else { :bool })
  check_shrinks(samples.verified("{top} / {chain}"), :peephole)
}

test "a chain of calls shrinks, whatever its functions return" (
  answers: chains.Answers,
  takes_turns: Bool,
  use: steps.Use,
) {
  set_time_limit(120s)
  length = 100
  chain = chains.answering(length, chains.Fault.ties.code, index => {
    answers[if takes_turns { index % answers.size } else { index * answers.size / (length + 2) }]
  })

  top = """
    func @main -> int / %r: {answers[0].name} = call @f0(7) / %ok: bool = {answers[0].check}
    {use.code.replace("<", "")}
    """
  check_shrinks(samples.verified("{top} / {chain}"), :peephole)
}

test "a chain shrinks though the call that goes wrong isn't its last" {
  top = """
    func @main -> int / %r0: int = call @f0(7) / print %r0 / %r1: int = call @f0(9) / print %r1
    ret 0
    """
  check_shrinks(
    samples.verified("{top} / {chains.answering(100, chains.Fault.ties.code, _ => :int)}"),
    :peephole,
  )
}

type CallCount = Int where 0 <= it <= 10

test "a chain of calls shrinks, whichever of its calls goes wrong" (
  earlier: CallCount,
  later: CallCount,
  caller: chains.Caller,
  fault: chains.Fault,
  answers: chains.Answers,
) {
  set_time_limit(120s)
  top = chains.calling(caller, answers[0], 7 - earlier, 7 + later)
  chain = chains.answering(100, fault.code, index => answers[index % answers.size])
  check_shrinks(samples.verified("{top} / {chain}"), :peephole)
}

test "it shrinks too if all its calls meet the fault, and only one shows it" (
  earlier: CallCount,
  later: CallCount,
  is_in_helper: Bool,
  answers: chains.Answers,
) {
  set_time_limit(120s)
  caller: chains.Caller = if is_in_helper { :in_a_helper } else { :in_a_row }
  top = chains.calling(caller, answers[0], 7 - earlier, 7 + later)
  chain = chains.answering(100, chains.mostly_hidden, index => answers[index % answers.size])
  check_shrinks(samples.verified("{top} / {chain}"), :peephole)
}
