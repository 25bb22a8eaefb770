# Notes

## Open questions about the spec
- **May shapes.hpp make narrowing an error outside a call's braces too?** We say yes. A `Shape` has to
  stay a `std::vector` for callers who hold one, so only the compiler can refuse a fraction in its
  braces, and it can't be told to do that for just one type. It's code that C++ forbids anyway.

## Rules that must always hold
1. **One name, one number.** If a call is accepted, each name is the same whole number in every input
   and output, and every input has the shape that the signature gives it. So does every item of a
   list, wherever it stands. A ragged length is one list of numbers, with one for each item.
2. **Arithmetic is exact.** A division with a remainder, or a number too large for 64 bits, is an
   error. Nothing is wrapped, and nothing is rounded but the last division in a `floor` or a `ceil`.
   That gives exactly the right whole number, however large its sides are.
3. **Nothing is guessed.** If two sets of sizes would both fit my inputs, the call is refused. (A name
   that the inputs only have as `#n` or `#*b` has one meaning, which is the broadcast of its lengths.)
   An empty list says nothing about the sizes and groups in its brackets, even under `#`.
4. **A 1 stretches only where I permitted it,** and no other number ever does.
5. **Good shapes aren't refused.** If my inputs fit and fix the sizes one at a time, and each output
   has a shape whose number of elements fits, I get them.
6. **The blame is right.** The arguments that an error names can't fit together, whatever the others
   are.
7. **Bad input doesn't crash my program.** Any text and any shapes give an answer or an error.
8. **I can count every output.** If a call is accepted, each output's number of elements fits in a
   signed 64-bit integer.
9. **A move doesn't crash my program.** Every method of a moved-from Contract or Solution throws
   `std::logic_error`, and says that it was moved from.
10. **The items' order doesn't matter.** Reordering a list's items, along with those of any lists tied
    to it by ragged lengths, never changes whether a call is accepted, or its sizes, groups or outputs.
11. **A long list is no burden.** Time grows in step with the number of items, and the number of
    problems doesn't grow with it.
12. **Speed costs no answers.** However long a list is, every item is tried before a size is said to be
    `undetermined`.
13. **A fraction is never taken for a whole number,** anywhere in a call's braces.

## Other rules that a user would notice
The owner has settled these:
- Sizes are solved one at a time, each from one dimension. A signature that needs a system of
  equations doesn't compile, and a call with one answer that no single step finds is `undetermined`.
  README.md has the kinds.
- A size is solved from inside `floor` or `ceil` if just one whole number gives the length. So
  `x: [floor(n / s)], s` compiles, and gives n where s is 1. Where s is 2, n is `undetermined`.
- The search for such a size may give up, which is one more exception to rule 5. It only does that if
  the size is in the formula more than once, or in a plain division, and the size is then
  `undetermined`. README.md has the limit.
- README.md's limits on rounded lengths together, on `#a` beside `a * b`, on negative steps, on which
  item gives a size and on running out of memory are meant to stay.
- A second answer counts even if it overflows, so the size is `undetermined`.
- A formula's degree has no limit, since signatures are the lab's own.
- A name that's a plain `#n` everywhere, and 1 everywhere, is 1. If the inputs also have it in a
  formula, a 1 that may stretch says nothing about it.
- An input's `prod(b)` needs a plain `*b` in some input, or the signature doesn't compile.
- In C++, an unsigned number from 2^63 up is refused as `negative`, so `size_t(0) - 1` is reported
  as -1.
- An argument that gave an output only an empty group is blamed for its count, since another value
  could have mended it.
- A `#` doesn't fix a name that an empty list has without `#`. In `xs: _ of [*b], mask: [#*b]` with ()
  and [3], b is `undetermined`, and so is n in `xs: _ of [n], mask: [#n]` with () and [1]. If xs has a
  `#` too, they're [3] and 1.
- Three or more lists that share a ragged length and differ in count make one `disagreement`. It
  blames the first of them, and each whose count differs from that one's. A list with as many items as
  the one that gives the ragged length is still compared with it.
- A count's own formula isn't reported if it only says again that the lists differ, as it would in
  `n, xs: n of [~t], tags: n of [~t]` with n = 3 and counts of 3 and 2. With n = 5, both counts are
  reported too. And every count that doesn't fit is reported if no one count would suit all the lists
  that are tied together, as where xs has n and tags has m, and those are swapped.

And the rest:
- A refused call reports every problem of the first kind that it has, out of: the arguments' number;
  their kinds, ranks and signs; lengths that don't fit; sizes left open; and outputs.
- Blame includes every argument that a size was worked out from, and doesn't say which one is wrong.
- An output with too many elements gets one `overflow`, which gives its shape and stands among the
  other outputs' problems in the signature's order. One that lacks a length isn't counted.
- That problem blames the arguments that the output's lengths and groups were worked out from, and no
  other.
- Messages count axes from 0. An input's axes after a group or `...` are counted from the end, so -1
  is the last.
- A list's items are tried in order, where the list stands among the inputs. So in
  `xs: _ of [d], w: [d]`, d comes from item 0, and if that's the odd one, all the others are reported.
- Where a size is rounded or repeated in a formula, that dimension's items are tried for about a
  millisecond at a time, and then the others get a turn. So a later dimension may give the size, and
  those that follow from it. The turns go by work and not by a clock, so a call's answer never varies.
- A dimension's problems, one for each cause, come in the order of their first items.
- An empty list is blamed along with the rest of a broadcast, since an item could have widened it.
- The formulas in an empty list's brackets aren't worked out, and a sum that no formula uses can't
  overflow.
- A step of a formula may be negative, as in `h - k + 2*p`, but a dimension may not.
- Spare parentheses aren't a step, so `floor((n / 2))` compiles. A rounding is one, so
  `ceil(floor(n / 2))` doesn't.
- The search for a rounded size goes beyond 64 bits, but only as far as a bound that grows with the
  formula's numbers. A second answer past that isn't counted.
- Whether one count would suit tied lists goes by the sizes that the rest of the call gives. If those
  fix none of their counts, it's taken that one would.
- A size is only tried first inside `floor` or `ceil` if no other dimension is ready to give a size.
- A 1 may stretch to 0, as in NumPy. The formula that it stretches to still has to give a length.
- `undetermined` doesn't promise that the shapes could fit. A dimension isn't checked while it has two
  open sizes or the product of an open group, and nor is a 1 that may stretch while it has one.
- `solving_order` gives the dimension that's tried first for each size. If that says nothing in some
  call, as a 1 that may stretch or an empty list does, or is slow to, another is used.
- Names have ASCII letters, digits and `_`, and don't begin with a digit. A size and a group can't
  share one. Every input and output needs a name, and a signature needs at least one input.
- In C++, a size or a length in a call's braces is an integer of up to 64 bits, or something that
  stands for one, such as an enumerator. Any other number doesn't compile. In the braces of a `Shape`
  or a `ShapeList`, nor does an unsigned 64-bit variable.
- A copy of a moved-from Contract or Solution counts as moved from too. One that's moved to itself
  keeps its value.
