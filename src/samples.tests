// Programs that several modules' tests share.
import ./assembly
import ./bytecode { Program }
import ./verifier { Verified }

// Reads a program whose lines may be separated by slashes.
pub fn program(text: Str) -> Program { assembly.parse(text.replace(" / ", "\n")).program }

pub fn verified(text: Str) -> Verified { verifier.verify(program(text)) }

// This has every instruction and every kind of operand, and is spelled as it would be printed.
pub const tour = """
  func @f0(%0: int, %1: bool) -> int
    %2: int = add %0, -2147483648
    %3: int = sub %2, 2147483647
    %4: bool = lt %3, %0
    branch %4, ^b2(%2, true), ^b3
  ^b1:
    ret %7
  ^b2(%5: int, %6: bool):
    %7: int = select %6, %5, 7
    %8: bool = call @f1(%7)
    branch %8, ^b1, ^b2(%7, false)
  ^b3:
    %9: bool = not %1
    jump ^b2(0, %9)

  func @f1(%0: int) -> bool
    %1: int = mul %0, %0
    %2: int = div %1, 3
    %3: int = and %2, 255
    %4: int = call @f2
    %5: int = xor %3, %4
    %6: int = shl %5, 1
    %7: int = copy %6
    print %7
    %8: bool = eq %7, 0
    ret %8

  func @f2() -> int
    ret 5

  """
