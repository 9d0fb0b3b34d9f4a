import random
import ./generator
import ./passes { Pass }
import ./samples

// Cuts follow each other, so that they meet the bare programs that a search ends up with.
test "a cut at any choice of sites is well formed and smaller" (seed: u64) {
  var rng = random.new(seed), source = generator.generate(seed, 3, 8)
  for _ in 0..12 {
    kind = Kind.all[rng.below(Kind.all.size)]
    chance = rng.float()
    var chosen = List<Site>()
    for site in sites(source, kind) {
      if rng.chance(chance) { chosen.push(site) }
    }

    if chosen.is_empty() { continue }
    candidate = apply(source, kind, chosen)
    expect size.of(candidate).is_below(size.of(source.program))
    source = verifier.verify(candidate)
  }
}

// Whether the single cuts of this kind give exactly these programs.
fn gives(kind: Kind, text: Str, expected: [Str]) -> Bool {
  source = samples.verified(text)
  sites(source, kind).map(site => apply(source, kind, [site])) == expected.map(samples.program)
}

test "dropping a function repairs its callers" {
  expect gives(
    :drop_function,
    "func @f -> bool / %a: bool = call @g(1) / ret %a / func @g(%n: int) -> bool / ret true",
    ["func @g(%n: int) -> bool / ret true", "func @f -> bool / ret false"],
  )
}

const head = "func @f(%n: int) -> int /"

test "cuts of control flow" {
  fork = "{head} branch true, ^x, ^y / ^x: / ret 1 / ^y: / jump ^z(%n) / ^z(%a: int): / ret %a"
  expect gives(:keep_major_edge, fork, [
    "{head} jump ^y / ^y: / jump ^z(%n) / ^z(%a: int): / ret %a",
  ])
  expect gives(:keep_minor_edge, fork, ["{head} jump ^x / ^x: / ret 1"])
  expect gives(:return_early, fork, [
    "{head} ret 0",
    "{head} branch true, ^x, ^y / ^x: / ret 1 / ^y: / ret 0",
  ])
  expect gives(:merge_block, fork, ["{head} branch true, ^x, ^y / ^x: / ret 1 / ^y: / ret %n"])
  expect gives(:bypass_block, fork, [
    "{head} branch true, ^x, ^z(%n) / ^x: / ret 1 / ^z(%a: int): / ret %a",
  ])
}

test "a ring of empty blocks can't all be bypassed" {
  ring = samples.verified("{head} jump ^x / ^x: / jump ^y / ^y: / jump ^x")
  expect apply(ring, :bypass_block, sites(ring, :bypass_block))
    == samples.program("{head} jump ^y / ^y: / jump ^y")
  expect gives(:bypass_block, "{head} jump ^y / ^y: / jump ^y", [])
}

test "cuts of results" {
  expect gives(:zero_result, "{head} print 7 / ret %n", [
    "func @f -> int / print 7 / ret 0",
    "{head} ret %n",
  ])
  expect gives(:one_result, "func @f -> bool / %a: bool = lt 1, 2 / ret %a", [
    "func @f -> bool / ret true",
  ])

  choice = "{head} %a: int = select true, %n, 5 / ret %a"
  expect gives(:forward_first, choice, [])
  expect gives(:forward_second, choice, ["{head} ret %n"])
  expect gives(:forward_third, choice, ["{head} ret 5"])
  expect gives(:forward_first, "{head} %a: int = call @f(9) / ret %a", ["{head} ret 9"])
}

test "cuts of operands" {
  expect gives(:zero_operand, "{head} print 0 / ret %n", ["{head} print 0 / ret 0"])
  expect gives(:one_operand, "{head} print 1 / print 0 / ret -1", [
    "{head} print 1 / print 0 / ret 1",
  ])
  expect gives(:halve_operand, "{head} print %n / ret -2147483648", [
    "{head} print %n / ret -1073741824",
  ])
}

test "a result can become the constant that it works out to" {
  expect gives(
    :known_result,
    "{head} %a: int = add 2, 3 / %b: int = mul %a, 4 / %c: int = add %b, %n / ret %c",
    [
      "{head} %b: int = mul 5, 4 / %c: int = add %b, %n / ret %c",
      "{head} %a: int = add 2, 3 / %c: int = add 20, %n / ret %c",
    ],
  )
}

// Otherwise a failure could depend on a long chain that no cut shortens.
test "known_result can do all that fold does to arithmetic" (seed: u64) {
  source = generator.generate(seed, 20, 1)
  chosen = sites(source, :known_result)
  cut = if chosen.is_empty() { source.program } else { apply(source, :known_result, chosen) }
  expect cut == Pass.fold.run(source, is_faulty: false)
}
