# Notes

## Open questions about the spec
- **Is a size determined when only a system of equations fixes it?** `x: [a + b], y: [a - b]` has at
  most one answer, but no solving order. We take "a solving order" to mean one size at a time, each
  from one dimension, and refuse such a signature when it's compiled. Passing `a` as an argument
  mends it.
- **Should a call be accepted if it has one answer that no single step finds?** We refuse these as
  undetermined. The other reading needs a search through the possible values.
  - Each dimension allows several values, and they share one: `[n + 6/n, n + 12/n]` with [5, 7].
  - Only a remainder pins the size down: `[1 / n * n]` with [1].
  - A dimension has two open sizes, but a zero hides one: `[a, a*b, a*b + c, b + c]` with
    [0, 0, 5, 7].
- **Does a second answer count if it overflows?** `[(n*n + k) / n]` is 2^32 + 1, where k is 2^32, both
  for n = 1 and for n = k, whose square overflows. We say that n is undetermined, since the larger may
  be what was meant. The other reading returns 1.
- **Should a formula's degree have a limit?** It has none, as we take signatures to be the lab's own.
  A call can take many seconds if it solves for a size that's multiplied or divided by hundreds of
  times. Signatures from strangers would need a limit.
- **What is a size whose dimensions all may stretch, and are all 1?** We say 1, as NumPy does, since
  nothing asks them to stretch. But if the inputs also use the name in a formula, a 1 that may stretch
  says nothing about it, and the call is refused unless another dimension fixes it.
- **What is a group that may stretch everywhere, if an input has its product?** In
  `mask: [#*b], flat: [prod(b) * d]`, the shapes [1, 5] and [60] fit b = [1, 5] and b = [3, 5]. Even
  a mask with no 1 could stretch to more dimensions, so no call determines b, and we refuse the
  signature when it's compiled. The other reading is that b is the broadcast anyway, which would make
  d a guess.

## Rules that must always hold
1. **One name, one number.** If a call is accepted, each name is the same whole number in every input
   and output, and every input has the shape that the signature gives it.
2. **Arithmetic is exact.** A division with a remainder, or a number too large for 64 bits, is an
   error. Nothing is rounded or wrapped.
3. **Nothing is guessed.** If two sets of sizes would both fit my inputs, the call is refused. (A name
   that the inputs only have as `#n` or `#*b` has one meaning, which is the broadcast of its lengths.)
4. **A 1 stretches only where I permitted it,** and no other number ever does.
5. **Good shapes aren't refused.** If my inputs fit and fix the sizes one at a time, and each output
   has a shape whose number of elements fits, I get them.
6. **The blame is right.** The arguments that an error names can't fit together, whatever the others
   are.
7. **Bad input doesn't crash my program.** Any text and any shapes give an answer or an error.
8. **I can count every output.** If a call is accepted, each output's number of elements fits in a
   signed 64-bit integer.
9. **A move doesn't crash my program.** Every method of a moved-from Contract or Solution throws
   `std::logic_error`, and says that it was moved from.

## Other rules that a user would notice
- A refused call reports every problem of the first kind that it has, out of: the arguments' number;
  their kinds, ranks and signs; lengths that don't fit; sizes left open; and outputs.
- Blame includes every argument that a size was worked out from, and doesn't say which one is wrong.
- An output with too many elements gets one `overflow`, which gives its shape and stands among the
  other outputs' problems in the signature's order. One that lacks a length isn't counted.
- That problem blames the arguments that the output's lengths were worked out from. It also blames
  those that gave it an empty group, as rule 6 needs: with [0] there, the call would have fitted.
- Messages count axes from 0. An input's axes after a group or `...` are counted from the end, so -1
  is the last.
- A step of a formula may be negative, as in `h - k + 2*p`, but a dimension may not.
- A 1 may stretch to 0, as in NumPy. The formula that it stretches to still has to give a length.
- `undetermined` doesn't promise that the shapes could fit. A dimension isn't checked while it has two
  open sizes, and nor is a 1 that may stretch while it has one.
- `solving_order` gives the dimension that's tried first for each size. If that says nothing in some
  call, as a 1 that may stretch does, another is used.
- Names have ASCII letters, digits and `_`, and don't begin with a digit. A size and a group can't
  share one. Every input and output needs a name, and a signature needs at least one input.
- In C++, a size or a length in a call's braces is an integer of up to 64 bits, or something that
  stands for one, such as an enumerator. Any other number doesn't compile. An unsigned one from 2^63
  up is refused as `negative`, so `size_t(0) - 1` is reported as -1.
- A copy of a moved-from Contract or Solution counts as moved from too. One that's moved to itself
  keeps its value.
