// Programs that several modules' tests share.
import ./assembly
import ./bytecode { Program }
import ./verifier { Verified }

// Reads a program whose lines may be separated by slashes.
pub fn program(text: Str) -> Program { assembly.parse(text.replace(" / ", "\n")).program }

pub fn verified(text: Str) -> Verified { verifier.verify(program(text)) }

// This has every instruction and every kind of operand, and is spelled as it would be printed.
pub const tour = """
  func @f0(%0: int, %1: bool) -> int
    %2: int = add %0, -2147483648
    %3: int = sub %2, 2147483647
    %4: bool = lt %3, %0
    branch %4, ^b2(%2, true), ^b3
  ^b1:
    ret %7
  ^b2(%5: int, %6: bool):
    %7: int = select %6, %5, 7
    %8: bool = call @f1(%7)
    branch %8, ^b1, ^b2(%7, false)
  ^b3:
    %9: bool = not %1
    jump ^b2(0, %9)

  func @f1(%0: int) -> bool
    %1: int = mul %0, %0
    %2: int = div %1, 3
    %3: int = and %2, 255
    %4: int = call @f2
    %5: int = xor %3, %4
    %6: int = shl %5, 1
    %7: int = copy %6
    print %7
    %8: bool = eq %7, 0
    ret %8

  func @f2() -> int
    ret 5

  """

// `fold` crashes on this program, which shrinks to the next.
pub const folds_to_zero = """
  func @main(%n: int) -> int
    print %n
    %z: int = sub 5, 5
    %q: int = div 9, %z
    ret %q

  func @spare() -> int
    ret 1
  """

pub const tiny_division =
  "func @f0() -> int\n  %0: int = sub 0, 0\n  %1: int = div 0, %0\n  ret 0\n"

// No pass fails on this one, which returns in 37 steps.
pub const swaps = """
  func @main(%unused: bool) -> int
    jump ^loop(1, 2147483647, 0)
  ^loop(%a: int, %b: int, %i: int):
    print %a
    %next: int = add %i, 1
    %more: bool = lt %next, 3
    branch %more, ^loop(%b, %a, %next), ^done
  ^done:
    %r: int = call @half_of_sum(%b, 8)
    print %r
    ret %r

  func @half_of_sum(%x: int, %y: int) -> int
    %s: int = add %x, %y
    %h: int = div %s, 2
    ret %h
  """

// This returns at once, but never after `peephole`.
pub const waits = """
  func @main() -> int
    jump ^wait
  ^wait:
    %less: bool = lt 5, 5
    %ready: bool = not %less
    branch %ready, ^done, ^again
  ^again:
    print 1
    jump ^wait
  ^done:
    ret 0
  """

// Two instructions whose result, %d, is wrong after `peephole`, since the product wraps.
pub fn overflow(factor: Int) -> Text {
  "%m: int = mul 1073741824, {factor}\n%d: int = div %m, {factor}"
}
