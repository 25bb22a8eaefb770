# shapes

Checks the shapes of a function's arrays against a signature, so that swapped dimensions are caught
before they spoil an experiment. A signature is compiled once. Each call then returns the sizes and
the output shapes, or says which arguments disagree and why. Your C++ keeps the arrays and does the
numerical work.

```cpp
#include <iostream>
#include "shapes.hpp"

int main() {
  shapes::Contract split("x: [*batch, t, heads * d], mask: [#t], heads -> y: [*batch, heads, t, d]");

  // Braces make a shape, and a plain integer is a size.
  shapes::Solution solution = split.solve({{32, 10, 512}, {10}, 8});
  std::cout << solution.size("d") << "\n";  // 64
  shapes::Shape y = solution.output("y");   // {32, 8, 10, 64}

  try {
    split.solve({{10, 32, 512}, {10}, 8});
  } catch (const shapes::Mismatch &mismatch) {
    // mask axis 0 is 10, but must be 1 or t (t = 32 from x axis -2)
    std::cout << mismatch.what() << "\n";
    // mismatch.arguments is {"x", "mask"}, and each of mismatch.problems has a cause.
  }
}
```

## Building

With that saved as main.cpp, in this folder:

```sh
stet release shapes.stet --lib c -o dist/c
(cd dist/c && cc -O2 -c shapes_rt.c shapes_try.c)
c++ -std=c++17 -O2 -Idist/c -Ihosts/cpp main.cpp dist/c/*.o dist/c/libshapes.a -pthread -o dist/main
dist/main
```

[shapes.hpp](hosts/cpp/shapes.hpp) is the whole interface. A bad signature throws
`shapes::SignatureError`. Threads can share a `Contract`, and should have a little over 1 MiB of stack
to spare. A call takes about 0.5 µs if its dimensions are plain names, 1.5 µs with a product to solve,
and 5 to 20 µs with a square. For a longer example, build [demo.cpp](hosts/cpp/demo.cpp) in place of
main.cpp. It pools a recording, and collates a batch.

A fraction in a call's braces doesn't compile. In `Shape{v, 3}` or `ShapeList{{v, 80}}`, that's because
shapes.hpp makes gcc's narrowing warning an error, for the rest of any file that includes it. So a
`size_t` there needs a cast too, and you shouldn't build with `-w`, which turns that error off.

Every method of a moved-from `Contract` or `Solution` throws `std::logic_error`. It can still be copied,
destroyed or assigned to, and works again once it's assigned a good value.

## Signatures

A signature lists its inputs, and then its outputs after `->`, if it has any. Commas separate them.

| Write | For |
|-|-|
| `x: [n, 3]` | An array. A name is the same whole number, 0 or more, everywhere in a call. |
| `heads` | An input that's a size, and not an array. |
| `h * d`, `(n - k) / s + 1` | A formula, with `+ - * /` and parentheses. Every plain division has to come out even, and every step has to fit in a signed 64-bit integer. |
| `floor(a / b)`, `ceil(a / b)` | A division that's rounded down or up, in any formula. |
| `*batch` | A group of any number of dimensions, which is the same everywhere in a call. |
| `prod(batch)` | The product of a group's dimensions, in a formula. |
| `_` | In an input, any one dimension. |
| `...` | In an input, any number of dimensions. An input can have one of these or one group. |
| `#n`, `#n + 1` | In an input, a dimension that may also be 1, and is then stretched. |
| `#*batch` | In an input, dimensions that broadcast to the group, as in NumPy. |
| `xs: n of [h, w]` | An input that's a list of any number of shapes. Its count is a formula or `_`, without `#`. |
| `~t` | In a list's brackets, a ragged length, which may differ from item to item. |
| `sum(t)`, `max(t)` | A ragged length's total and its largest, in any formula. Both are 0 for an empty list. |

**Sizes are solved one at a time,** each from a dimension where it's the only unknown. It may appear
there more than once, as in `g * g + 1`. A signature with no such order, such as `x: [heads * d]`
alone, doesn't compile: make one of those sizes an input.

**Nothing is guessed.** `x: [a * b], a` refuses a call where `a` is 0, since `b` could be anything. A
1 under `#` doesn't determine a size either. The exception is a name that the inputs only have as a
plain `#n`, or a group that they only have as `#*batch`. That's the broadcast of its dimensions, so
it's 1 where they all are. If an input has `prod(batch)`, some input needs `*batch` without `#`, or
the signature doesn't compile: no call could say how many dimensions the group has.

## Rounding

```cpp
shapes::Contract convolve(
    "x: [n, c, h, w], f: [o, c, k, k], s, p -> "
    "y: [n, o, floor((h + 2*p - k) / s) + 1, floor((w + 2*p - k) / s) + 1]");

// A 7-wide filter, with stride 2 and padding 3.
convolve.solve({{8, 3, 224, 225}, {64, 3, 7, 7}, 2, 3}).output("y");  // {8, 64, 112, 113}
```

`floor` rounds toward minus infinity and `ceil` toward plus infinity, and either side may be negative.
Dividing by 0 is still `division_by_zero`. Rounding is never an `overflow` if both sides and the
rounded result fit in 64 bits. `floor` and `ceil` can still be names.

**Only the last step in the parentheses is rounded,** and the signature doesn't compile unless that's a
division. So `floor(n / 2 / 2)` needs an even n, where `floor(floor(n / 2) / 2)` doesn't.

**A size is solved from inside a rounding if just one whole number gives the length.** With [1000] and
[32], `x: [n], batches: [ceil(n / size)]` finds that size is 32. With [1000] and [4] it could be
anything from 250 to 333, so it's `undetermined`. That's the usual outcome, so give such a size by
another dimension or as an input. The search for one takes tens of microseconds.

**No block pads a length to less, or cuts it to more.** So `ceil(s / block) * block` is `no_solution`
for a length below s, however large s is, and so is `floor(s / block) * block` for one above it.

## Lists

```cpp
shapes::Contract collate(
    "xs: n of [~t, d], tags: n of [~t] -> padded: [n, max(t), d], packed: [sum(t), d]");

// A ShapeList is a std::vector of shapes. Plain braces never make one.
shapes::ShapeList xs{{5, 80}, {0, 80}, {9, 80}}, tags{{5}, {0}, {9}};
shapes::Solution solution = collate.solve({xs, tags});
solution.output("padded");  // {3, 9, 80}
solution.ragged("t");       // {5, 0, 9}, and collate.ragged_names() is {"t"}

try {
  collate.solve({xs, shapes::ShapeList{{9}, {0}, {5}}});
} catch (const shapes::Mismatch &mismatch) {
  // tags item 0 axis 0 is 9, but must be ~t (~t = 5 from xs item 0 axis 0); 2 items fail like this
  const shapes::Problem &problem = mismatch.problems[0];
  // problem.list is "tags", and problem.positions is {0, 2}.
}
```

**Each item has to fit the brackets as if it were an input of its own.** So sizes and groups are the
same in every item, `_` and `...` may differ, and `#` broadcasts across items. Any item may fix a size.
An empty list says nothing about the sizes and groups in its brackets, so one that no other argument
fixes is `undetermined`, even under `#`. Outputs are always single arrays.

**A ragged length is one list of numbers throughout a call,** so lists that share it need the same
count, and have to agree item by item. It has to stand alone, without `#`, as some dimension. Elsewhere
it may be in a formula or under `#`, as in `~t * hop`. It can't share its name with a size or a group.
`of`, `sum` and `max` can still be names.

**Items that fail alike make one problem.** Those are a list's items that fail at the same dimension or
group for the same cause, or that have the wrong rank, or a negative length. The message describes the
first, and `positions` has them all, counted from 0, so that a loader can drop them. Other problems have
no positions, and nor does any `undetermined`. Lists that share a ragged length and differ in count get
one `disagreement`, and their ragged lengths aren't compared. If no one count would suit them all, as
when two counts are swapped, each count that doesn't fit is reported too.

**Positions say which items differ from the one that gave a size,** and not which are wrong. If item 0
is the odd one, all the others are reported. Kinds, ranks and signs are checked first, so a call may be
refused again once those items are dropped.

Time grows in step with the number of items. Dimensions take turns at giving a size, so a list that's
slow to give one doesn't hold up another, in whatever order they stand. These times were measured on
100,000 items:

| The call | Time |
|-|-|
| Some dimension's first items give each size | 10 to 50 ms |
| Every item has to be tried, for a size that's in its formula just once and isn't rounded | 0.2 s |
| The same, for the block in `ceil(~s / block) * block`, whether or not the lists are swapped | 0.6 to 1.5 s |
| The same, for g in `g * g + 1` | 1 s |
| The same, for k in `(~h - k + 1) * (~w - k + 1)`, as when unfolded images are transposed | 4 s |
| The same, for hop in `floor(~s / hop) + 1` | 3.5 s |

Other lengths that no block gives can take much longer. Where each `floor(~s / block) * block` is under
half of its s, it's 20 s. Where each `ceil(~s / block) * block * 2` is odd, it's 17 ms an item, which
is half an hour. Passing the size as an input avoids all of this.

## Limits

- **An output has at most 2^63 - 1 elements,** or the call is refused with `overflow`. One with a
  length of 0 has none, however large its other lengths are, so multiply them as unsigned numbers, as
  the demo does. Inputs' elements aren't counted, and nor are bytes or the total of several outputs.
- **A `sum(t)` beyond 64 bits is an `overflow`,** like any other step of a formula.
- **No system of equations is solved.** `x: [a + b], y: [a - b]` doesn't compile, until `a` or `b` is
  an input too.
- **Six kinds of call are refused as `undetermined`, though they have one answer:**
  - Each dimension allows several values, and they share one: `[n + 6/n, n + 12/n]` with [5, 7].
  - Rounded lengths only fix a size together, even as a list's items: `[floor(n / 2), ceil(n / 2)]`
    with [3, 4].
  - A 1 that may stretch is all that's known of one factor: `x: [#a], y: [a * b]` with [1] and [1].
  - Only a remainder pins the size down: `[1 / n * n]` with [1].
  - A dimension has two open sizes, but a zero hides one: `[a, a*b, a*b + c, b + c]` with
    [0, 0, 5, 7].
  - The search for a rounded size gives up: `[ceil(k / n) * n], k` with [10000019] and 10000000. It
    only does that if the size is in the formula more than once, or in a plain division, and 20,000
    ranges of values haven't settled it. That takes about a twentieth of a second, for each item of a
    list.
- **An item whose search gives up isn't among the positions,** even if no size gives its length. So a
  loader that drops the others may be refused again, as `undetermined`.
- **Rounded lengths don't disagree about a size that none of them fixes.** No n fits
  `[floor(n / 2), ceil(n / 2)]` with [3, 9], but it's `undetermined` too.
- **Any item may be the one that gives a size,** and if it's wrong, the good ones are reported. A loader
  that drops items by position should pass that size as an input.
- **Two negative steps can cancel.** So a filter that's larger than its image gets through
  `(h - k + 1) * (w - k + 1)`, unless each factor is also a dimension.
- **A second answer counts even if it overflows.** Where k is 2^32, `[(n*n + k) / n]` is 2^32 + 1 both
  for n = 1 and for n = k, whose square doesn't fit. So n is `undetermined`.
- **A formula's degree has no limit,** and solving for a power in the hundreds can take many seconds.
  So can solving for a size inside thousands of roundings. Use your own signatures, and not a
  stranger's.
- **An unsigned number from 2^63 up is refused as `negative`.** `size_t(0) - 1` is reported as -1.
- **A call that runs out of memory may not give back what it took.** It throws `std::bad_alloc`.

## What's proved, and what's tested

**Proved,** for every compiled signature and every call that returns, with lengths of any size. The
claims are on `Contract.solve` in [shapes.stet](shapes.stet), in the terms of
[meaning.stet](core/meaning.stet), and on `Formula.evaluate`. They rely on the claims of Stet's own
libraries, which are proved separately. Here, values only *fit* if every size and every step of a
formula is within 64 bits.
- If a call is accepted, every argument has the shape that the signature gives it, with one whole
  number for each size and one list for each group. So does every item of a list, and its count fits
  too. A ragged length has one number for each item, which is the same in every list that has it. Only
  a 1 stretches, and only under `#`. This holds because each call checks the solver's answer, and that
  check is proved to accept exactly the answers that fit.
- The output shapes that are returned are exactly what the signature makes of those same values.
- The product of each returned output's lengths fits in a signed 64-bit integer. That's checked on
  every call, and the check is proved to be exact.
- Nothing is guessed. No other sizes, groups or ragged lengths fit an accepted call. The exception is a
  broadcast, which gets only the dimensions and lengths that its arguments have: `x: [#n]` with [1]
  gives n = 1, though any n would fit. A call is refused if a size or a group is only in the brackets of
  empty lists.
- If the arguments fit, and the outputs have shapes whose numbers of elements fit, the only problem
  that can be reported is an undetermined size or group. So such a call is never said to disagree or
  to overflow. If the outputs all have shapes but one has too many elements, the only other problem
  that can be reported is an overflow.
- A call whose arguments and outputs fit is accepted if its dimensions fix the sizes one at a time, in
  any order, and empty lists leave no group or broadcast open. A dimension, in any item, or a count
  fixes a size if its other sizes are fixed already, and just one whole number solves it, even counting
  those beyond 64 bits. This leaves out:
  - A 1 under `#`.
  - A formula where the size cancels out, as in `1 / n * n`.
  - A formula that rounds the size, and also has it twice or in a plain division, as `ceil(k / n) * n`
    and `floor(n / 2 / 2)` do with n.
- A refused call has at least one problem.
- A formula gives its exact value, `sum` and `max` included. It fails just when a plain division is
  uneven, any division is by zero, or a step overflows, and it only reports an overflow if a step does.
- A rounded division is less than 1 from the true quotient, on the side that was asked for. It only
  fails for a divisor of 0, or for -2^63 / -1. That claim is on `Operator.apply`.

**Only tested:**
- Reading a signature's text, since the proofs start from what was read. Every way to combine up to four
  operations is read back as the right tree, and so are random deeper ones, which have roundings too.
- That a signature compiles if it has a solving order, and that `solving_order` lists one.
- Which problems a refusal has: their causes, their wording and the arguments that they blame. Random
  calls with small sizes and up to two groups are compared with a model that tries every small value.
  A problem has to blame just the arguments that its explanation needs, and unless it's about an
  undetermined size, those mustn't be able to fit together. With large lengths, the causes are
  compared with exact arithmetic on sizes that the test knows, and so are the order and the blame of
  outputs with too many elements. Shapes that don't fit are always refused, but if they also leave a
  size open, that may be all that's reported.
- That a size is found inside a rounding if it's in the formula more than once, or in a plain division,
  unless the search gives up. Random calls with roundings are compared with the same model, and a few
  large cases are tried.
- That a length which is padded to less than its recording, or cut to more, is `no_solution`, with its
  position. Nine ways to write that are tried, with lengths of any size.
- That a second answer which overflows makes a size `undetermined`, with or without rounding.
- Which items a problem gives, and that those which fail alike make one problem. Random calls with
  lists of up to three items, and up to two ragged lengths, are compared with the same model.
- Which counts are reported when lists that share a ragged length differ in count. Random calls with
  three such lists are compared with trying each count for them all.
- That reordering the items never changes whether a call is accepted, or its sizes, groups or outputs.
- That time grows in step with the number of items, on lists of 100,000, and that a slow dimension
  doesn't hold up a quick one.
- The C++ wrapper, including every method after any three copies and moves between two variables, and
  that a fraction doesn't compile.
- That no input makes the library panic or hang. A panic would reach C++ as `std::runtime_error`.
