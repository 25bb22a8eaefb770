# Notes

## Rules that must always hold
1. **One name, one number.** If a call is accepted, each name is the same whole number in every input
   and output, and every input has the shape that the signature gives it. So does every item of a
   list, wherever it stands. A ragged length is one list of numbers, with one for each item.
2. **Numbers are exact.** A division with a remainder is an error, and so is a number too large for 64
   bits, including an output's number of elements. Nothing is wrapped, and a fraction in a call's braces
   is never taken for a whole number. Nothing is rounded but the last division in a `floor` or a `ceil`,
   and that gives exactly the right whole number, however large its sides are.
3. **Nothing is guessed.** If two sets of sizes would both fit my inputs, the call is refused. (A name
   that the inputs only have as `#n` or `#*b` has one meaning, which is the broadcast of its lengths.)
   An empty list says nothing about the sizes and groups in its brackets, even under `#`.
4. **A 1 stretches only where I permitted it,** and no other number ever does.
5. **Good shapes aren't refused.** If my inputs fit and fix the sizes one at a time, and each output
   has a shape whose number of elements fits, I get them. The exceptions are the calls that README.md's
   limits say are `undetermined`, such as one whose search gives up. However long a list is, every item
   is tried before a size is said to be `undetermined`.
6. **The blame is right.** The arguments that an error names can't fit together, whatever the others
   are.
7. **My program doesn't crash.** Any text and any shapes give an answer or an error. Every method of a
   moved-from Contract or Solution throws `std::logic_error`, and says that it was moved from.
8. **The items' order doesn't matter.** Reordering a list's items, along with those of any lists tied
   to it by ragged lengths, never changes whether a call is accepted, or its sizes, groups or outputs.
9. **A long list is no burden.** Time grows in step with the number of items, and the number of
   problems doesn't grow with it.

## Other rules that a user would notice

### Signatures
- Names have ASCII letters, digits and `_`, and don't begin with a digit. `of`, `prod`, `sum`, `max`,
  `floor` and `ceil` can be names. No two of a size, a group and a ragged length can share one.
- Every input and output needs a name, and a signature needs at least one input.
- Spare parentheses aren't a step, so `floor((n / 2))` compiles. A rounding is one, so
  `ceil(floor(n / 2))` doesn't.

### What fits
- A step of a formula may be negative, as in `h - k + 2*p`, but a dimension may not.
- A 1 may stretch to 0, as in NumPy. The formula that it stretches to still has to give a length.
- The formulas in an empty list's brackets aren't worked out, and a sum that no formula uses can't
  overflow.
- A `#` doesn't fix a name that an empty list has without `#`. In `xs: _ of [*b], mask: [#*b]` with ()
  and [3], b is `undetermined`, and so is n in `xs: _ of [n], mask: [#n]` with () and [1]. If xs has a
  `#` too, they're [3] and 1.
- The search for a rounded size goes beyond 64 bits, but only as far as a bound that grows with the
  formula's numbers. A second answer past that isn't counted.

### Which dimension gives a size
- `solving_order` gives the dimension that's tried first for each size. That's only one inside `floor`
  or `ceil` if no other is ready to give a size. If it says nothing in some call, as a 1 that may
  stretch or an empty list does, another is used.
- A list's items are tried in order, where the list stands among the inputs. So in
  `xs: _ of [d], w: [d]`, d comes from item 0.
- Where a size is rounded or repeated in a formula, that dimension's items are tried for about a
  millisecond at a time, and then the others get a turn. So a later dimension may give the size, and
  those that follow from it. The turns go by work and not by a clock, so a call's answer never varies.

### What a refusal reports
- It has every problem of the first kind that the call has, out of: the arguments' number; their kinds,
  ranks and signs; lengths that don't fit; sizes left open; and outputs.
- A dimension's problems, one for each cause, come in the order of their first items.
- A dimension isn't checked while it has two open sizes or the product of an open group, and nor is a 1
  that may stretch while it has one.
- An empty list is blamed along with the rest of a broadcast, since an item could have widened it.
- An output with too many elements gets one `overflow`, unless it lacks a length. That gives its shape,
  and stands among the other outputs' problems in the signature's order. It blames just the arguments
  that the output's lengths and groups were worked out from, even one that only gave it an empty group,
  since another value could have mended it.
- Where lists share a ragged length and differ in count, their one `disagreement` blames the first of
  them, and each whose count differs from that one's. Only the lists with as many items as the one that
  gives the ragged length are still compared with it.
- The count of a list that's blamed so isn't reported too, if its formula asks for as many items as
  another of the blamed lists has, and one count would suit all the lists that are tied together. So
  `n, xs: n of [~t], tags: n of [~t]` with counts of 3 and 2 has one problem where n is 3, and three
  where n is 5. Two swapped counts are both reported. Whether one count would suit goes by the sizes
  that the rest of the call gives, and if those fix none of the counts, it's taken that one would.

### C++
- A size or a length in a call's braces is an integer of up to 64 bits, or something that stands for
  one, such as an enumerator. Any other number doesn't compile.
- A copy of a moved-from Contract or Solution counts as moved from too. One that's moved to itself
  keeps its value.
