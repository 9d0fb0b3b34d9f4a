// Programs that `peephole` only gets wrong because of one exact number, which is passed down
// through many functions that each change it.
import random
import ./samples
import ./verifier { Verified }

// How the functions after the first are listed.
pub type Order = callers_first | callees_first | shuffled

// What each function does besides changing the number.
pub type Link = nothing | prints | loops | guards | forks | branches_on_answer

// What the first function does with the chain. In the last two, it also calls it with other
// numbers, so the exact one isn't the last that's passed.
pub type Top = returns | prints | calls_again | loops

// Each link adds 3, so the last function gets 7 + 3 * length, which is where `lt` has a tie.
pub fn chain(length: Int, order: Order, link: Link, top: Top) -> Verified {
  var functions = List.filled_by(length, index => {
    "func @f{index}(%x: int) -> bool / {body(link, "call @f{index + 1}")}"
  })

  functions.push("""
    func @f{length}(%x: int) -> bool / %less: bool = lt %x, {7 + 3 * length}
    %r: bool = not %less / ret %r
    """)
  var rng = random.new(1)
  match order {
    :callers_first => {}
    :callees_first => functions.reverse()
    :shuffled => rng.shuffle(edit functions)
  }

  samples.verified("func @main -> bool / {main_body(top)} / {functions.join(" / ")}")
}

fn body(link: Link, call: Str) -> Text {
  passes_on = "%y: int = add %x, 3 / %r: bool = {call}(%y)"
  match link {
    :nothing => "{passes_on} / ret %r"
    :prints => "print %x / {passes_on} / print %y / ret %r"
    :loops => """
      jump ^loop(%x, 3) / ^loop(%a: int, %i: int): / %y: int = add %a, 1 / %j: int = sub %i, 1
      %more: bool = lt 0, %j / branch %more, ^loop(%y, %j), ^out
      ^out: / %r: bool = {call}(%y) / ret %r
      """
    :guards => """
      %bad: bool = lt %x, 0 / branch %bad, ^no, ^go / ^no: / ret false / ^go: / {passes_on} / ret %r
      """
    :forks => """
      %bit: int = and %x, 1 / %even: bool = eq %bit, 0 / branch %even, ^even, ^odd
      ^even: / {passes_on} / ret %r / ^odd: / %z: int = sub %x, -3 / %s: bool = {call}(%z) / ret %s
      """
    :branches_on_answer =>
      "{passes_on} / branch %r, ^yes, ^no / ^yes: / ret true / ^no: / ret false"
  }
}

fn main_body(top: Top) -> Text {
  shows = "%n: int = select %r, 1, 0 / print %n"
  match top {
    :returns => "%r: bool = call @f0(7) / ret %r"
    :prints => "%r: bool = call @f0(7) / {shows} / ret false"
    :calls_again => "%r: bool = call @f0(7) / %other: bool = call @f0(8) / ret %r"
    :loops => """
      jump ^loop(5) / ^loop(%i: int): / %r: bool = call @f0(%i) / {shows} / %j: int = add %i, 1
      %done: bool = eq %j, 10 / branch %done, ^out, ^loop(%j) / ^out: / ret false
      """
  }
}

// What a function says yes or no with, and how its caller turns that into a truth value.
pub table Answer | yes: Str | no: Str | check: Str {
  int            | "1"      | "0"     | "eq %r, 1"
  bool           | "true"   | "false" | "copy %r"
}

// Ways for `peephole` to turn %ok false just if %x is #. In the last, # + 1 has a harmless tie.
pub table Fault | code: Str {
  ties          | "%less: bool = lt %x, # / %ok: bool = not %less"
  wraps         | "%d: int = sub %x, # / %s: int = mul %d, %d / %a: int = sub 32768, %s / {checks_product}"
  ties_as_often | "{checks_next} / %less: bool = lt %x, # / %ok: bool = not %less"
}

// Here every call meets the fault, and just that one shows it.
pub const mostly_hidden = """
  %less: bool = lt %x, %x / %same: bool = not %less / %d: int = sub %x, #
  %picked: int = select %same, 1, %d / %bad: bool = eq %picked, 0 / %ok: bool = not %bad
  """

const checks_product = "%m: int = mul %a, 65536 / %q: int = div %m, 65536 / %ok: bool = lt %q, 0"
const checks_next = "%before: int = sub %x, 1 / %is_next: bool = eq %before, #"

// The functions from @f0 on. Each adds 3, calls the next, and branches on its answer. The last one
// only goes wrong if the first was given 7.
pub fn answering(length: Int, fault: Str, answer_of: fn(Int) -> Answer) -> Text {
  functions = List.filled_by(length + 1, index => {
    (own, next) = (answer_of(index), answer_of(index + 1))
    decides = if index < length {
      "%y: int = add %x, 3 / %r: {next.name} = call @f{index + 1}(%y) / %ok: bool = {next.check}"
    } else {
      fault.replace("#", "{7 + 3 * length}")
    }

    """
      func @f{index}(%x: int) -> {own.name} / {decides}
      branch %ok, ^yes, ^no / ^yes: / ret {own.yes} / ^no: / ret {own.no}
      """
  })

  functions.join(" / ")
}

pub type Answers = List<Answer> where it.size > 0

pub type Caller = in_a_row | in_a_loop | in_a_helper

// Calls @f0 with each number from `first` to `last`, and prints each answer.
pub fn calling(caller: Caller, answer: Answer, first: Int, last: Int) -> Text {
  shows = """
    %r#: {answer.name} = call @f0(%i) / %ok#: bool = {answer.check.replace("%r", "%r#")}
    %n#: int = select %ok#, 1, 0 / print %n#
    """
  calls = List.filled_by(last - first + 1, index => {
    shows.replace("#", "{index}").replace("%i", "{first + index}")
  })

  match caller {
    :in_a_row => "func @main -> int / {calls.join(" / ")} / ret 0"
    :in_a_loop => """
      func @main -> int / jump ^loop({first}) / ^loop(%i: int): / {shows.replace("#", "")}
      %j: int = add %i, 1 / %done: bool = lt {last}, %j / branch %done, ^out, ^loop(%j)
      ^out: / ret 0
      """
    :in_a_helper => """
      func @main -> int / %r: int = call @helper / ret %r
      func @helper -> int / {calls.join(" / ")} / ret 0
      """
  }
}
