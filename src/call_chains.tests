// Chains of calls, whose links are functions that each change a number and pass it to the next.
import ./chains { Order, chain, shrunk_size, tiny }
import ./value_chains { Use }

// ## A number that's already wrong as it goes down

// Each function also has a way out that isn't taken, and a caller that never runs.
const guards_and_calls = """
  %bad: bool = lt %x, 0 / branch %bad, ^no, ^go / ^no: / ret false / ^go:
  %y: int = add %x, 1 / %r: bool = call @f<(%y) / ret %r
  func @idle< -> bool / %r: bool = call @f<(0) / ret %r / func @f<(%x: int) -> bool
  """

const starts_wrong = "func @main -> bool / %m: int = mul 65536, 65536 / %x: int = div %m, 65536"

test "a wrong number that's passed down a chain doesn't keep the chain" {
  text = chain(starts_wrong, 100, "print %x / ret true", _ => guards_and_calls)
  expect shrunk_size(text, :peephole, budget: 300, steps: 1000) == 5
}

test "a wrong number that's compared with the exact one doesn't keep its chain" {
  text = chain(starts_wrong, 100, "%same: bool = eq %x, 100 / ret %same", _ => guards_and_calls)
  expect shrunk_size(text, :peephole, budget: 300, steps: 1000) <= 6
}

// ## An exact number that only the last function gets wrong
//
// Each function adds 3, and the last one only goes wrong if the first, @f0, was given 7.

// Ways for `peephole` to turn %ok false just if %x is N. In the last, N + 1 has a harmless tie.
pub table Fault | code: Str {
  ties          | "%less: bool = lt %x, N / %ok: bool = not %less"
  wraps         | "%d: int = sub %x, N / %s: int = mul %d, %d / %a: int = sub 32768, %s / {checks_product}"
  ties_as_often | "{checks_next} / %less: bool = lt %x, N / %ok: bool = not %less"
}

const checks_product = "%m: int = mul %a, 65536 / %q: int = div %m, 65536 / %ok: bool = lt %q, 0"
const checks_next = "%before: int = sub %x, 1 / %is_next: bool = eq %before, N"

// Here every call meets the fault, and just that one shows it.
const mostly_hidden = """
  %less: bool = lt %x, %x / %same: bool = not %less / %d: int = sub %x, N
  %picked: int = select %same, 1, %d / %bad: bool = eq %picked, 0 / %ok: bool = not %bad
  """

fn at_depth(fault: Str, length: Int) -> Text { fault.replace("N", "{7 + 3 * length}") }

// What each function does besides changing the number.
table Body     | code: Str {
  nothing      | "{calls_next} / ret %r"
  prints       | "print %x / {calls_next} / print %y / ret %r"
  loops        | "{counts_to_three} / %r: bool = call @f#(%y) / ret %r"
  guards       | "%bad: bool = lt %x, 0 / branch %bad, ^no, ^go / ^no: / ret false / ^go: / {calls_next} / ret %r"
  forks        | "{tests_parity} / ^even: / {calls_next} / ret %r / ^odd: / {also_calls_next} / ret %s"
  tests_answer | "{calls_next} / branch %r, ^yes, ^no / ^yes: / ret true / ^no: / ret false"
}

const calls_next = "%y: int = add %x, 3 / %r: bool = call @f#(%y)"
const also_calls_next = "%z: int = sub %x, -3 / %s: bool = call @f#(%z)"
const tests_parity = "%bit: int = and %x, 1 / %even: bool = eq %bit, 0 / branch %even, ^even, ^odd"

const counts_to_three = """
  jump ^loop(%x, 3) / ^loop(%a: int, %i: int): / %y: int = add %a, 1 / %j: int = sub %i, 1
  %more: bool = lt 0, %j / branch %more, ^loop(%y, %j), ^out / ^out:
  """

test "an exact number that's passed down a chain doesn't keep the chain" {
  set_time_limit(120s)

  // In the last two, 7 isn't the last number that the chain is called with.
  top = each(
    "%r: bool = call @f0(7) / ret %r",
    "%r: bool = call @f0(7) / %n: int = select %r, 1, 0 / print %n / ret false",
    "%r: bool = call @f0(7) / %other: bool = call @f0(8) / ret %r",
    """
      jump ^loop(5) / ^loop(%i: int): / %r: bool = call @f0(%i) / %n: int = select %r, 1, 0
      print %n / %j: int = add %i, 1 / %done: bool = eq %j, 10 / branch %done, ^out, ^loop(%j)
      ^out: / ret false
      """,
  )
  (length, body, order) = (60, each(Body.all), each(Order.all))
  header = "func @f<(%x: int) -> bool"
  end = "{header} / {at_depth(Fault.ties.code, length)} / ret %ok"
  text = chain("func @main -> bool / {top}", length, end, _ => "{header} / {body.code}", order)
  expect shrunk_size(text, :peephole, budget: 300, steps: 10_000) <= 12
}

// ## The same, where each function branches on the next one's answer

// What a function says yes or no with, and how its caller turns that into a truth value.
pub table Answer | yes: Str | no: Str | check: Str {
  int            | "1"      | "0"     | "eq %r, 1"
  bool           | "true"   | "false" | "copy %r"
}

type Answers = List<Answer> where it.size > 0

pub fn answering(top: Str, length: Int, fault: Str, answer_of: fn(Int) -> Answer) -> Text {
  end = deciding(at_depth(fault, length), answer_of(length))
  chain(top, length, end, index => {
    next = answer_of(index + 1)
    asks = "%y: int = add %x, 3 / %r: {next.name} = call @f#(%y) / %ok: bool = {next.check}"
    deciding(asks, answer_of(index))
  })
}

// A function that says yes if its code makes %ok true.
fn deciding(code: Str, answer: Answer) -> Text {
  """
    func @f<(%x: int) -> {answer.name} / {code}
    branch %ok, ^yes, ^no / ^yes: / ret {answer.yes} / ^no: / ret {answer.no}
    """
}

test "a chain of bool functions under an int function shrinks" {
  top = "func @main -> int / %r: int = call @f0(7) / print %r / ret 0"
  text = answering(top, 100, Fault.ties.code, index => if index == 0 { :int } else { :bool })
  expect shrunk_size(text, :peephole) <= tiny
}

test "a chain of calls shrinks, whatever its functions return" (
  answers: Answers,
  takes_turns: Bool,
  use: Use,
) {
  set_time_limit(120s)
  length = 100
  top = """
    func @main -> int / %r: {answers[0].name} = call @f0(7) / %ok: bool = {answers[0].check}
    {use.code.replace("<", "")}
    """
  text = answering(top, length, Fault.ties.code, index => {
    answers[if takes_turns { index % answers.size } else { index * answers.size / (length + 2) }]
  })

  expect shrunk_size(text, :peephole) <= tiny
}

test "a chain shrinks though the call that goes wrong isn't its last" {
  top = """
    func @main -> int / %r0: int = call @f0(7) / print %r0 / %r1: int = call @f0(9) / print %r1
    ret 0
    """
  expect shrunk_size(answering(top, 100, Fault.ties.code, _ => :int), :peephole) <= tiny
}

type Caller = in_a_row | in_a_loop | in_a_helper

// Calls @f0 with each number from `first` to `last`, and prints each answer.
fn calling(caller: Caller, answer: Answer, first: Int, last: Int) -> Text {
  shows = """
    %r#: {answer.name} = call @f0(%i) / %ok#: bool = {answer.check.replace("%r", "%r#")}
    %n#: int = select %ok#, 1, 0 / print %n#
    """
  calls = List.filled_by(last - first + 1, index => {
    shows.replace("#", "{index}").replace("%i", "{first + index}")
  })

  match caller {
    :in_a_row => "func @main -> int / {calls.join(" / ")} / ret 0"
    :in_a_loop => """
      func @main -> int / jump ^loop({first}) / ^loop(%i: int): / {shows.replace("#", "")}
      %j: int = add %i, 1 / %done: bool = lt {last}, %j / branch %done, ^out, ^loop(%j)
      ^out: / ret 0
      """
    :in_a_helper => """
      func @main -> int / %r: int = call @helper / ret %r
      func @helper -> int / {calls.join(" / ")} / ret 0
      """
  }
}

type CallCount = Int where 0 <= it <= 10

test "a chain of calls shrinks, whichever of its calls goes wrong" (
  earlier: CallCount,
  later: CallCount,
  caller: Caller,
  fault: Fault,
  answers: Answers,
) {
  set_time_limit(120s)
  top = calling(caller, answers[0], 7 - earlier, 7 + later)
  text = answering(top, 100, fault.code, index => answers[index % answers.size])
  expect shrunk_size(text, :peephole) <= tiny
}

test "it shrinks too if all its calls meet the fault, and only one shows it" (
  earlier: CallCount,
  later: CallCount,
  is_in_helper: Bool,
  answers: Answers,
) {
  set_time_limit(120s)
  caller: Caller = if is_in_helper { :in_a_helper } else { :in_a_row }
  top = calling(caller, answers[0], 7 - earlier, 7 + later)
  text = answering(top, 100, mostly_hidden, index => answers[index % answers.size])
  expect shrunk_size(text, :peephole) <= tiny
}
