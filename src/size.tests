import ./samples

test "each of these is smaller than those after it" {
  sizes = [
    "print 0 / ret 0",
    "print 0 / ret 1",
    "print 0 / ret -1",
    "print 0 / ret 2",
    "print 0 / ret -2147483648",
    "print 0 / ret %n",
    "%a: int = add 0, 0 / ret 0",
    "jump ^b / ^b: / ret 0",
  ].map(body => of(samples.program("func @f(%n: int) -> int / {body}")))

  for i, left in sizes {
    for j, right in sizes { expect left.is_below(right) == (i < j) }
  }
}
