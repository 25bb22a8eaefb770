# shapes

This library checks the shapes of a function's arrays, so that swapped dimensions are caught before
they spoil an experiment. You describe the arrays in a *signature*, such as
`x: [n, k], w: [k, m] -> y: [n, m]`, and compile it once. You then pass it the actual shapes on each
call. It returns the named sizes and the output shapes, or says which arguments disagree and why.

The library is written in Stet and called from C++17. It only ever sees shapes, so your C++ keeps the
arrays and does the numerical work.

## A first program

Save this as main.cpp, in this folder. It splits a batch among attention heads, and then tries the same
with two dimensions swapped.

```cpp
#include <iostream>
#include "shapes.hpp"

int main() {
  shapes::Contract split("x: [*batch, t, heads * d], mask: [#t], heads -> y: [*batch, heads, t, d]");

  // Pass an argument for each input. Braces make a shape, and a plain integer is a size.
  shapes::Solution solution = split.solve({{32, 10, 512}, {10}, 8});
  std::cout << "d is " << solution.size("d") << ", and y is";
  for (auto length : solution.output("y")) std::cout << " " << length;
  std::cout << "\n";

  try {
    split.solve({{10, 32, 512}, {10}, 8});
  } catch (const shapes::Mismatch &mismatch) {
    std::cout << mismatch.what() << "\n";
  }
}
```

Build and run it with these commands. The first takes a minute or two, since it also proves and tests
the library.

```sh
stet release shapes.stet --lib c -o dist/c
(cd dist/c && cc -O2 -c shapes_rt.c shapes_try.c)
c++ -std=c++17 -O2 -Idist/c -Ihosts/cpp main.cpp dist/c/*.o dist/c/libshapes.a -pthread -o dist/main
dist/main
```

The program prints:

```text
d is 64, and y is 32 8 10 64
mask axis 0 is 10, but must be 1 or t (t = 32 from x axis -2)
```

For a longer example, which pools a recording and collates a batch, build
[demo.cpp](hosts/cpp/demo.cpp) in place of main.cpp.

## Writing a signature

A signature lists its inputs, and then its outputs after `->`, if it has any. Commas separate them. One
that can't be compiled throws `shapes::SignatureError`.

| Write | For |
|-|-|
| `x: [n, 3]` | An array. A name is the same whole number, 0 or more, everywhere in a call. |
| `heads` | An input that's a size, and not an array. |
| `h * d`, `(n - k) / s + 1` | A formula, with `+ - * /` and parentheses. Every plain division has to come out even, and every step has to fit in a signed 64-bit integer. |
| `floor(a / b)`, `ceil(a / b)` | A division that's rounded down or up, in any formula. |
| `*batch` | A group of any number of dimensions, which is the same everywhere in a call. |
| `prod(batch)` | The product of a group's dimensions, in a formula. |
| `_` | In an input, any one dimension. |
| `...` | In an input, any number of dimensions. An input can have one of these or one group. |
| `#n`, `#n + 1` | In an input, a dimension that may also be 1, and is then stretched. |
| `#*batch` | In an input, dimensions that broadcast to the group, as in NumPy. |
| `xs: n of [h, w]` | An input that's a list of any number of shapes. Its count is a formula or `_`, without `#`. |
| `~t` | In a list's brackets, a ragged length, which may differ from item to item. |
| `sum(t)`, `max(t)` | A ragged length's total and its largest, in any formula. Both are 0 for an empty list. |

**Sizes are solved one at a time,** each from a dimension where it's the only unknown. It may appear
there more than once, as in `g * g + 1`. A signature with no such order, such as `x: [heads * d]`
alone, doesn't compile. To mend it, make one of those sizes an input.

**A size is never guessed.** `x: [a * b], a` refuses a call where `a` is 0, since `b` could then be
anything. A 1 under `#` doesn't determine a size either. The exception is a name that the inputs only
have as a plain `#n`, or a group that they only have as `#*batch`. That's the broadcast of its
dimensions, so it's 1 where they all are.

## When a call is refused

A refused call throws `shapes::Mismatch`. Its `problems` say what's wrong, its `arguments` name all the
inputs that they blame, and its `what()` has a line for each problem. A problem has these fields:

| Field | What it holds |
|-|-|
| `cause` | One of the causes below. |
| `message` | What's wrong, and where each size came from. Axes count from 0, but those after an input's group or `...` count from the end, where -1 is the last. |
| `arguments` | The names of the inputs that cause the problem between them, including all that its sizes were worked out from. It doesn't say which of them is wrong. |
| `list`, `positions` | If some of a list's items are at fault, the list's name and those items' positions, counted from 0. Otherwise they're empty. |

| Cause | What it means |
|-|-|
| `wrong_count` | The call has too many arguments, or too few. |
| `wrong_kind` | A shape, a size or a list was passed for one of the others. |
| `wrong_rank` | A shape has too many dimensions, or too few. |
| `negative` | A length or a size is below zero, or a formula would make a length so. |
| `disagreement` | A length, a group or a list's count isn't what the rest of the call makes it. |
| `no_solution` | No whole number for a size gives a length, as when `[2 * n]` is passed [7]. |
| `undetermined` | The inputs leave a size or a group open. That doesn't promise that they could fit. |
| `uneven_division` | A plain division leaves a remainder. |
| `division_by_zero` | A formula divides by zero, whether or not it rounds. |
| `overflow` | A size, a step of a formula or an output's number of elements doesn't fit in 64 bits. |

## Lists of shapes

A list lets you check a batch of samples before you collate it. Here each sample has its own number of
steps, `~t`, and its tags have to match that. This example and the next go inside `main`.

```cpp
shapes::Contract collate(
    "xs: n of [~t, d], tags: n of [~t] -> padded: [n, max(t), d], packed: [sum(t), d]");

// A ShapeList is a std::vector of shapes. Plain braces never make one.
shapes::ShapeList xs{{5, 80}, {0, 80}, {9, 80}}, tags{{5}, {0}, {9}};
shapes::Solution batch = collate.solve({xs, tags});
batch.output("padded");  // {3, 9, 80}
batch.ragged("t");       // {5, 0, 9}

try {
  collate.solve({xs, shapes::ShapeList{{9}, {0}, {5}}});
} catch (const shapes::Mismatch &mismatch) {
  // tags item 0 axis 0 is 9, but must be ~t (~t = 5 from xs item 0 axis 0); 2 items fail like this
  const shapes::Problem &problem = mismatch.problems[0];
  // problem.list is "tags", and problem.positions is {0, 2}.
}
```

**Each item has to fit the brackets as if it were an input of its own.** So sizes and groups are the
same in every item, `_` and `...` may differ, and `#` broadcasts across items. An empty list says
nothing about the sizes and groups in its brackets, even under `#`, so one that no other argument fixes
is `undetermined`. Outputs are always single arrays.

**A ragged length is one list of numbers throughout a call.** Lists that share one need the same count,
or they get one `disagreement` between them, and they have to agree item by item. A ragged length has
to stand alone, without `#`, as some dimension. Elsewhere it may be under `#`, or in a formula such as
`~t * hop`.

**Items that fail alike make one problem.** Those are a list's items that fail at the same dimension or
group for the same cause, or that have the wrong rank, or a negative length. The message describes the
first, and `positions` has them all, so that a loader can drop them. An `undetermined` never has
positions. Read the [limits](#limits) before you write such a loader.

## Rounding

A plain division has to come out even. For strides, padding and short last batches, use `floor`, which
rounds toward minus infinity, or `ceil`, which rounds toward plus infinity. Either side of the division
may be negative.

```cpp
shapes::Contract convolve(
    "x: [n, c, h, w], f: [o, c, k, k], s, p -> "
    "y: [n, o, floor((h + 2*p - k) / s) + 1, floor((w + 2*p - k) / s) + 1]");

// A 7-wide filter, with stride 2 and padding 3.
convolve.solve({{8, 3, 224, 225}, {64, 3, 7, 7}, 2, 3}).output("y");  // {8, 64, 112, 113}
```

**Only the last step in the parentheses is rounded,** and the signature doesn't compile unless that's a
division. So `floor(n / 2 / 2)` needs an even n, where `floor(floor(n / 2) / 2)` doesn't.

**A size inside a rounding is found by a search, if just one whole number gives the length.** With
[1000] and [32], `x: [n], batches: [ceil(n / size)]` finds that size is 32. With [1000] and [4] it could
be anything from 250 to 333, so it's `undetermined`. That's the usual outcome, so give such a size by
another dimension or as an input.

## Calling it from C++

[shapes.hpp](hosts/cpp/shapes.hpp) is the whole interface.

- Threads can share a `Contract`. Each should have a little over 1 MiB of stack to spare.
- A fraction in a call's braces doesn't compile. To ensure that in `Shape{v, 3}` and
  `ShapeList{{v, 80}}`, **shapes.hpp makes gcc's narrowing warning an error for the rest of any file
  that includes it,** even outside a call. So a `size_t` in those braces needs a cast. Don't build with
  `-w`, which turns that error off.
- Every method of a moved-from `Contract` or `Solution` throws `std::logic_error`. It can still be
  copied, destroyed or assigned to, and works again once it's assigned a good value.

## Speed

All of these times are rough, and vary with the machine and its load. A call takes about 0.5 µs if its
dimensions are plain names, 1.5 µs with a product to solve, 5 to 20 µs with a square, and tens of
microseconds with a search.

Time grows in step with the number of items. A list of 100,000 takes 10 to 50 ms if each size is passed
as an input, or is given by the first items of any one dimension. It takes far longer if no item gives
a size, since all of them then have to be tried. **Passing that size as an input avoids these times:**

| The size that no item gives | 100,000 items take roughly |
|-|-|
| One that's in its formula just once, and isn't rounded | 0.2 s |
| g in `g * g + 1` | 1 s |
| block in `ceil(~s / block) * block`, even if the padded and unpadded lists are swapped | 1 s |
| k in `(~h - k + 1) * (~w - k + 1)`, as when unfolded images are transposed | 5 s |
| hop in `floor(~s / hop) + 1` | 5 s |
| block in `floor(~s / block) * block`, where each length is under half of its s | half a minute |
| block in `ceil(~s / block) * block * 2`, where each length is odd | half an hour |

## Limits

### Those that a data loader will meet

- **Positions say which items differ from the one that gave a size, and not which are wrong.** Any item
  may be the one that gives a size, and if it's the odd one, all the good ones are reported. A loader
  that drops items by position should pass that size as an input.
- **A call may be refused again once the reported items are dropped.** One reason is that kinds, ranks
  and signs are checked before anything else. Another is that an item whose search gives up isn't among
  the positions, even if no size gives its length. The next refusal is then `undetermined`.
- **The search for a rounded size may give up,** and the size is then `undetermined`, even if it has
  one answer. That happens to `[ceil(k / n) * n], k` with [10000019] and 10000000. It only gives up if
  the size is in the formula more than once, or in a plain division, and 20,000 ranges of values haven't
  settled it. That takes roughly a twentieth of a second, for each item of a list.
- **Rounded lengths are solved one at a time, even as a list's items.** So they never fix a size
  together, and don't disagree about a size that none of them fixes. `[floor(n / 2), ceil(n / 2)]` is
  `undetermined` both with [3, 4], which only 7 fits, and with [3, 9], which nothing fits.
- **Two negative steps can cancel.** So a filter that's larger than its image gets through
  `(h - k + 1) * (w - k + 1)`, unless each factor is also a dimension.
- **An unsigned number from 2^63 up is refused as `negative`.** `size_t(0) - 1` is reported as -1.
- **A call that runs out of memory may not give back what it took.** It throws `std::bad_alloc`.

### Rarer ones

- **An output has at most 2^63 - 1 elements,** or the call is refused with `overflow`. One with a
  length of 0 has none, however large its other lengths are, so multiply them as unsigned numbers, as
  the demo does. There's no such check on inputs' elements, on bytes or on the total of several outputs.
- **A `sum(t)` beyond 64 bits is an `overflow`,** like any other step of a formula.
- **No system of equations is solved.** `x: [a + b], y: [a - b]` doesn't compile, until `a` or `b` is
  an input too.
- **If an input has `prod(batch)`, some input needs `*batch` without `#`.** Otherwise the signature
  doesn't compile, since no call could say how many dimensions the group has.
- **Four more kinds of call are refused as `undetermined`, though they have one answer:**
  - Each dimension allows several values, and they share one, as in `[n + 6/n, n + 12/n]` with [5, 7].
  - A 1 that may stretch is all that's known of one factor, as in `x: [#a], y: [a * b]` with [1] and [1].
  - Only a remainder pins the size down, as in `[1 / n * n]` with [1].
  - A dimension has two open sizes, but a zero hides one, as in `[a, a*b, a*b + c, b + c]` with
    [0, 0, 5, 7].
- **A second answer counts even if it overflows.** Where k is 2^32, `[(n*n + k) / n]` is 2^32 + 1 both
  for n = 1 and for n = k, whose square doesn't fit. So n is `undetermined`.
- **A formula's degree has no limit,** and solving for a power in the hundreds can take many seconds.
  So can solving for a size inside thousands of roundings. Use your own signatures, and not a
  stranger's.

## What's proved, and what's only tested

To check all of this, run `stet prove --thorough` and then `stet test --thorough --scripts`.

### Proved

These hold for every compiled signature and every call that returns, with lengths of any size. Here,
values only *fit* if every size and every step of a formula is within 64 bits.

- **An accepted call fits.** Every argument has the shape that the signature gives it, with one whole
  number for each size and one list for each group. So does every item of a list, and its count fits
  too. A ragged length has one number for each item, which is the same in every list that has it. Only
  a 1 stretches, and only under `#`. The solver's answer is checked for this on every call, and that
  check is proved to accept exactly the answers that fit.
- **The outputs are right.** Their shapes are exactly what the signature makes of those same values.
  The product of each one's lengths fits in a signed 64-bit integer. That's checked on every call, and
  the check is proved to be exact.
- **Nothing is guessed.** No other sizes, groups or ragged lengths fit an accepted call. The exception is
  a broadcast, which gets only the dimensions and lengths that its arguments have: `x: [#n]` with [1]
  gives n = 1, though any n would fit. A call is refused if a size or a group is only in the brackets of
  empty lists.
- **A good call is accepted.** That's one whose arguments and outputs fit, whose dimensions fix the
  sizes one at a time in some order, and whose empty lists leave no group or broadcast open. A count, or
  a dimension in any item, fixes a size if its other sizes are fixed already and just one whole number
  solves it, even counting those beyond 64 bits. The proof doesn't count these as fixing a size:
  - A 1 under `#`.
  - A formula where the size cancels out, as in `1 / n * n`.
  - A formula that rounds the size, and also has it twice or in a plain division, as `ceil(k / n) * n`
    and `floor(n / 2 / 2)` do with n.
- **Arguments that fit are never said to disagree.** If they fit, and the outputs all have shapes, the
  only causes that can be reported are `undetermined` and, where an output has too many elements,
  `overflow`.
- **A refused call has at least one problem.**
- **Arithmetic is exact.** A formula gives its exact value, `sum` and `max` included. It fails just when
  a plain division is uneven, any division is by zero, or a step overflows, and it only reports an
  overflow if a step does. A rounded division is less than 1 from the true quotient, on the side that
  was asked for, and only fails for a divisor of 0 or for -2^63 / -1.

The claims are on `Contract.solve` in [shapes.stet](shapes.stet), in the terms of
[meaning.stet](core/meaning.stet), and on `Formula.evaluate` and `Operator.apply` in
[formula.stet](core/formula.stet). They rely on the claims of Stet's own libraries, which are proved
separately.

### Only tested

Many of the tests compare random calls with a slow model that tries every small value. Those calls have
up to two groups, two ragged lengths and three items in a list.

- **Reading a signature** is only tested, since the proofs start from what was read. Every way to combine
  up to four operations is read back as the right tree, and so are random deeper ones with roundings.
  Tests also check that a signature compiles if it has a solving order, and that `solving_order` lists
  one.
- **What a refusal says** is compared with the model, which covers its causes, wording, blame and
  positions, and that items which fail alike make one problem. A problem has to blame just the arguments
  that its explanation needs, and unless it's `undetermined`, those mustn't be able to fit together.
  With large lengths, the causes are compared with exact arithmetic, and so are the order and the blame
  of outputs with too many elements. Shapes that don't fit are always refused, but if they also leave a
  size open, that may be all that's reported.
- **Which counts are reported for lists that share a ragged length but differ in count** is tested on
  random calls with three such lists, by trying each count for them all.
- **Finding a rounded size that's in its formula twice, or in a plain division,** is compared with the
  model, and tried on a few large cases. Tests also check that a padded length that's shorter than the
  original, or a cut one that's longer, is `no_solution` and has its position. They write the padding
  or the cut in nine ways, with lengths of any size.
- **A second answer that overflows** is tested to make a size `undetermined`, with or without rounding.
- **Reordering a list's items** is tested never to change whether a call is accepted, or its sizes,
  groups or outputs.
- **Speed** is tested on lists of up to 100,000 items, including that a dimension that's slow to give a
  size doesn't hold up a quick one.
- **The C++ wrapper** is only tested. That covers every method after any three copies and moves between
  two variables, and that a fraction doesn't compile.
- **That no input makes the library panic or hang** is only tested. A panic would reach C++ as
  `std::runtime_error`.
