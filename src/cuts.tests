import random
import ./generator
import ./passes { Pass }
import ./plain_machine
import ./runnable
import ./samples

// Cuts follow each other, so that they meet the bare programs that a search ends up with.
test "a cut at any choice of sites is well formed and smaller" (seed: u64) {
  var rng = random.new(seed)
  var source = each(generator.generate(seed, 3, 8), runnable.generate(seed, 4, 5))
  for _ in 0..12 {
    kind = Kind.all[rng.below(Kind.all.size)]
    chance = rng.float()
    run = history.of(source, 500)
    var chosen = List<Site>()
    for site in sites(source, run, kind) {
      if rng.chance(chance) { chosen.push(site) }
    }

    if chosen.is_empty() { continue }
    candidate = apply(source, run, kind, chosen)
    expect size.of(candidate).is_below(size.of(source.program))
    source = verifier.verify(candidate)
  }
}

// Whether the single cuts of this kind give exactly these programs.
fn gives(kind: Kind, text: Str, expected: [Str]) -> Bool {
  source = samples.verified(text)
  run = history.of(source, 500)
  sites(source, run, kind).map(site => apply(source, run, kind, [site]))
    == expected.map(samples.program)
}

test "dropping a function repairs its callers" {
  expect gives(
    :drop_function,
    "func @f -> bool / %a: bool = call @g(1) / ret %a / func @g(%n: int) -> bool / ret true",
    ["func @g(%n: int) -> bool / ret true", "func @f -> bool / ret false"],
  )
}

const head = "func @f(%n: int) -> int /"

test "cuts of control flow" {
  fork = "{head} branch true, ^x, ^y / ^x: / ret 1 / ^y: / jump ^z(%n) / ^z(%a: int): / ret %a"
  expect gives(:keep_major_edge, fork, [
    "{head} jump ^y / ^y: / jump ^z(%n) / ^z(%a: int): / ret %a",
  ])
  expect gives(:keep_minor_edge, fork, ["{head} jump ^x / ^x: / ret 1"])
  expect gives(:return_early, fork, [
    "{head} ret 0",
    "{head} branch true, ^x, ^y / ^x: / ret 1 / ^y: / ret 0",
  ])
  expect gives(:merge_block, fork, ["{head} branch true, ^x, ^y / ^x: / ret 1 / ^y: / ret %n"])
  expect gives(:bypass_block, fork, [
    "{head} branch true, ^x, ^z(%n) / ^x: / ret 1 / ^z(%a: int): / ret %a",
  ])
}

test "a ring of empty blocks can't all be bypassed" {
  ring = samples.verified("{head} jump ^x / ^x: / jump ^y / ^y: / jump ^x")
  expect apply(ring, none, :bypass_block, sites(ring, none, :bypass_block))
    == samples.program("{head} jump ^y / ^y: / jump ^y")
  expect gives(:bypass_block, "{head} jump ^y / ^y: / jump ^y", [])
}

test "cuts of results" {
  expect gives(:zero_result, "{head} print 7 / ret %n", [
    "func @f -> int / print 7 / ret 0",
    "{head} ret %n",
  ])
  expect gives(:one_result, "func @f -> bool / %a: bool = lt 1, 2 / ret %a", [
    "func @f -> bool / ret true",
  ])

  choice = "{head} %a: int = select true, %n, 5 / ret %a"
  expect gives(:forward_first, choice, [])
  expect gives(:forward_second, choice, ["{head} ret %n"])
  expect gives(:forward_third, choice, ["{head} ret 5"])
  expect gives(:forward_first, "{head} %a: int = call @f(9) / ret %a", ["{head} ret 9"])
}

test "cuts of operands" {
  expect gives(:zero_operand, "{head} print 0 / ret %n", ["{head} print 0 / ret 0"])
  expect gives(:one_operand, "{head} print 1 / print 0 / ret -1", [
    "{head} print 1 / print 0 / ret 1",
  ])
  expect gives(:halve_operand, "{head} print %n / ret -2147483648", [
    "{head} print %n / ret -1073741824",
  ])
}

test "a result can become the constant that it works out to" {
  expect gives(
    :known_result,
    "{head} %a: int = add 2, 3 / %b: int = mul %a, 4 / %c: int = add %b, %n / ret %c",
    [
      "{head} %b: int = mul 5, 4 / %c: int = add %b, %n / ret %c",
      "{head} %a: int = add 2, 3 / %c: int = add 20, %n / ret %c",
    ],
  )
}

// Otherwise a failure could depend on a long chain that no cut shortens.
test "known_result can do all that fold does to arithmetic" (seed: u64) {
  source = generator.generate(seed, 20, 1)
  chosen = sites(source, none, :known_result)
  cut = if chosen.is_empty() { source.program } else { apply(source, none, :known_result, chosen) }
  expect cut == Pass.fold.run(source, is_faulty: false)
}

test "a result or a parameter can become the value that it last had" {
  top = "func @f -> int / jump ^x(3) / ^x(%i: int): /"
  tail = "/ ^y: / ret 0"
  expect gives(
    :last_value,
    "{top} %j: int = sub %i, 1 / %z: bool = eq %j, 0 / branch %z, ^y, ^x(%j) {tail}",
    [
      "func @f -> int / jump ^x / ^x: / %j: int = sub 1, 1 / %z: bool = eq %j, 0 / branch %z, ^y, ^x {tail}",
      "{top} %z: bool = eq 0, 0 / branch %z, ^y, ^x(0) {tail}",
      "{top} %j: int = sub %i, 1 / branch true, ^y, ^x(%j) {tail}",
    ],
  )
}

test "a last value is from the last call, and what never ran has none" {
  idle = "func @idle(%n: int) -> int / ret %n"
  same = "func @g(%n: int) -> int / ret %n / {idle}"
  expect gives(
    :last_value,
    "func @f -> int / %a: int = call @g(4) / %b: int = call @g(5) / ret %a / {same}",
    [
      "func @f -> int / %b: int = call @g(5) / ret 4 / {same}",
      "func @f -> int / %a: int = call @g(4) / ret %a / {same}",
      "func @f -> int / %a: int = call @g / %b: int = call @g / ret %a / func @g -> int / ret 5 / {idle}",
    ],
  )
}

test "without a run, there are no cuts for wrong code" (seed: u64) {
  source = runnable.generate(seed, 4, 5)
  expect Kind.all.all(kind => kind.errors is :any or sites(source, none, kind).is_empty())
}

test "a function is merged into its only call" {
  caller = "{head} print 1 / %a: int = call @g(%n) / print %a / ret %a / func @g(%m: int) -> int /"
  expect gives(:merge_function, "{caller} %b: int = add %m, 1 / ret %b", [
    "{head} print 1 / %b: int = add %n, 1 / print %b / ret %b",
  ])
  expect gives(:merge_function, "{caller} jump ^y / ^x(%b: int): / ret %b / ^y: / jump ^x(%m)", [
    "{head} print 1 / jump ^y / ^y: / jump ^x(%n) / ^x(%b: int): / print %b / ret %b",
  ])
  expect gives(:merge_function, "{caller} branch true, ^x, ^y / ^x: / ret 1 / ^y: / ret 2", [])
  expect gives(:merge_function, "{caller} jump ^x / ^x: / jump ^x", [])
  expect gives(:merge_function, "{caller} %b: int = call @g(0) / ret %b", [])
  expect gives(:merge_function, "{head} %a: int = call @f(0) / ret %a", [])
}

test "merging functions doesn't change what a program does" (seed: u64) {
  var rng = random.new(seed)
  source = each(generator.generate(seed, 4, 3), runnable.generate(seed, 8, 5))
  run = history.of(source, 0)
  chosen = sites(source, run, :merge_function).filter(_ => rng.chance(0.8))
  before = plain_machine.run(source.program, 1000)
  if chosen.is_empty() or before.outcome is :runs_out_of_steps { return }
  merged = verifier.verify(apply(source, run, :merge_function, chosen))
  after = plain_machine.run(merged.program, before.steps)
  expect after.printed == before.printed and after.outcome == before.outcome
}

test "a function can be called directly, as it last was" {
  below = """
    func @h(%n: int) -> int / %a: bool = call @other / %b: int = call @k(%n, true) / ret %b
    func @k(%n: int, %t: bool) -> int / ret %n / func @other -> bool / ret true
    """
  text = """
    func @f -> int / %a: int = call @g(1) / %b: int = call @g(2) / ret %a
    func @g(%n: int) -> int / %m: int = add %n, 5 / %a: int = call @h(%m) / ret %a / {below}
    """
  to_h = "func @f -> int / %a: int = call @h(7) / %b: int = call @h(7) / ret %a / {below}"
  to_k = to_h.replace("@h(7)", "@k(7, true)")
  expect gives(:call_directly, text, [to_h, to_k])

  source = samples.verified(text)
  run = history.of(source, 500)
  expect apply(source, run, :call_directly, sites(source, run, :call_directly))
    == samples.program(to_k)
}

test "a comparison's input can become what it was at a tie, though that wasn't its last value" {
  top = "func @f -> int / jump ^x(0) / ^x(%i: int): / %never: bool = lt %i, -1 / %tied: bool ="
  tail = "/ %j: int = add %i, 1 / %z: bool = eq %j, 9 / branch %z, ^y, ^x(%j) / ^y: / ret 0"
  at_end = tail.replace("eq %j", "eq 9")
  expect gives(:tied_operand, "{top} lt %i, 4 {tail}", [
    "{top} lt 4, 4 {tail}",
    "{top} lt %i, 4 {at_end}",
  ])
  expect gives(:tied_operand, "{top} lt %i, %i {tail}", [
    "{top} lt 8, %i {tail}",
    "{top} lt %i, 8 {tail}",
    "{top} lt %i, %i {at_end}",
  ])
}

test "what a run didn't use can be dropped" {
  called = "func @g -> int / ret 1"
  idle = "func @idle -> int / ret 2"
  start = "{head} %c: bool = eq %n, 0 /"
  used = "^x: / %a: int = call @g / ret %a"
  text = "{start} branch %c, ^x, ^y / {used} / ^y: / %b: int = call @idle / branch true, ^z, ^z / ^z: / ret %b / {called} / {idle}"
  expect gives(:keep_last_edge, text, ["{start} jump ^x / {used} / {called} / {idle}"])
  expect gives(:drop_uncalled, text, [
    "{start} branch %c, ^x, ^y / {used} / ^y: / branch true, ^z, ^z / ^z: / ret 0 / {called}",
  ])
}

test "a step of arithmetic can be dropped for the difference that it made" {
  start = "{head} %a: int = add %n, 5 /"
  text = "{start} %b: int = mul 3, %a / %c: int = xor %b, 1 / print %b / ret %c"
  expect gives(:add_difference, text, [
    "{head} %b: int = add %n, 15 / %c: int = xor %b, 1 / print %b / ret %c",
    "{start} %c: int = add %a, 9 / print 15 / ret %c",
    "{start} %b: int = mul 3, %a / print %b / ret 14",
  ])

  source = samples.verified(text)
  expect apply(source, history.of(source, 500), :add_difference, [2, 3])
    == samples.program("{head} %c: int = add %n, 14 / print 15 / ret %c")
}

test "a chain is followed through the input that has the most behind it" {
  start = "{head} %a: int = add %n, 5 / %b: int = mul %a, %a / %t: int = mul 3, 3 /"
  text = "{start} %c: int = sub %t, %b / ret %c"
  expect gives(:forward_chain, text, [
    "{head} %a: int = add %n, 5 / %t: int = mul 3, 3 / %c: int = sub %t, %a / ret %c",
    "{start} ret %b",
  ])

  source = samples.verified(text)
  expect apply(source, history.of(source, 500), :add_along_chain, [2, 3])
    == samples.program("{head} %t: int = mul 3, 3 / %c: int = add %n, -16 / ret %c")
}

test "a chain is followed by way of the other type, and from a branch to its join" {
  start = "{head} %a: int = add %n, 5 / %c: bool = eq %a, 1 /"
  expect gives(:forward_chain, "{start} %b: int = select %c, 1, 0 / ret %b", ["{start} ret %a"])
  expect gives(
    :forward_chain,
    "{start} branch %c, ^x, ^y / ^x: / jump ^z(1) / ^y: / jump ^z(%n) / ^z(%b: int): / ret %b",
    ["{start} branch %c, ^x, ^y / ^x: / jump ^z / ^y: / jump ^z / ^z: / ret %a"],
  )
}

test "a function of another type takes the place of the outermost one of its own" {
  start = "func @f -> int / %a: int = call @g / ret %a / func @g -> int / %b: bool = call"
  last = "func @k(%n: int) -> bool / ret true"
  expect gives(
    :call_directly,
    "{start} @h / ret 1 / func @h -> bool / %c: bool = call @k(4) / ret %c / {last}",
    ["{start} @k(4) / ret 1 / {last}"],
  )
}

test "a function that returns a bool can return a branch's condition" {
  fork = "%c: bool = lt %n, 1 / branch %c, ^x, ^y / ^x: / jump ^y / ^y: / ret"
  expect gives(:return_truth, "func @f(%n: int) -> bool / {fork} true", [
    "func @f(%n: int) -> bool / %c: bool = lt %n, 1 / ret %c",
  ])
  expect gives(:return_truth, "{head} {fork} 1", [])
}

test "an earlier call can be made directly, if it met a tie or a product that wrapped" {
  last = "func @h(%n: int) -> int / %c: bool = lt %n, 6 / %p: int = mul %n, %n / ret %p"
  top = "func @f -> int / %a: int = call @g(1) / %b: int = call @g(50000) / %c: int = call @g(2)"
  between = "func @g(%n: int) -> int / %m: int = add %n, 5 / %a: int = call @h(%m) / ret %a"
  direct = "func @f -> int / %a: int = call @h(#) / %b: int = call @h(#) / %c: int = call @h(#)"
  expect gives(:call_at_corner, "{top} / ret 0 / {between} / {last}", [
    "{direct.replace("#", "6")} / ret 0 / {last}",
    "{direct.replace("#", "50005")} / ret 0 / {last}",
  ])
  expect gives(:call_at_corner, "{head} %a: int = call @g(1) / ret 0 / {between} / {last}", [])
}

test "one of the outermost calls can be dropped, if there are several" {
  top = "func @f -> int / %a: int = call @g / ret %a / func @g -> int /"
  below = """
    func @h(%n: int) -> int / %a: int = call @k / %b: int = call @k / ret %n / func @k -> int / ret 0
    """
  expect gives(
    :drop_outer_call,
    "{top} %a: int = call @h(4) / %b: int = call @h(5) / ret %a / {below}",
    [
      "{top} %b: int = call @h(5) / ret 4 / {below}",
      "{top} %a: int = call @h(4) / ret %a / {below}",
    ],
  )
}
