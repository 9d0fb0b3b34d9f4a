import ./samples

fn symptom(before: Str, after: Str) -> Symptom? {
  head = "func @f -> int /"
  find(samples.verified("{head} {before}"), samples.verified("{head} {after}"), steps: 100)
}

const divides = "print 2 / %a: int = div 1, 0 / ret 0"
const spins = "print 2 / jump ^x / ^x: / jump ^x"

test "the symptom is the first that's true of the output" {
  expect symptom("print 1 / ret 1", divides) == :divides_by_zero
  expect symptom("print 1 / ret 1", spins) == :runs_out_of_steps
  expect symptom("print 1 / ret 1", "print 2 / ret 2") == :prints_other
  expect symptom("print 1 / ret 1", "print 1 / ret 2") == :returns_other
  expect symptom("print 1 / ret 1", "%a: int = copy 1 / print %a / ret %a") is none
}

test "all that's printed counts, in its order" {
  after = each("print 1", "print 1 / print 2 / print 0", "print 2 / print 1", "print 12")
  expect symptom("print 1 / print 2 / ret 0", "{after} / ret 0") == :prints_other
}

test "if the input doesn't return, there's no wrong code" {
  expect symptom(each(divides, spins), each("print 1 / ret 1", divides, spins)) is none
}
