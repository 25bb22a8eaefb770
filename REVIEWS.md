# Reviews

## 2027-01-08, at f140c35 (after rounding)

Two bugs, both in solving a list for a size that's inside a rounding. No call was wrongly accepted, no
size or output was wrong, and nothing panicked. Here a list is written in parentheses.

**Tried,** through a C++ caller of the release build, against a separate model with exact arithmetic:
- 4 million random output formulas, with sizes up to 2^63 - 1.
- 900,000 random formulas to solve, most of them built from a known answer.
- 600,000 random calls that mix lists, ragged lengths, groups, `#` and rounding. Accepted shapes had to
  fit, blamed arguments had to fail together for small sizes, and reversing the items or the inputs
  mustn't change whether the call was accepted.
- By hand: slips around `floor` and `ceil`, the 64-bit edges, 100,000 nested roundings, lists of
  100,000, and the gaps that README.md and NOTES.md name. The C++ wrapper's moves were only read.

### Bug 1: a long list takes minutes when it's padded to a multiple of an unknown size
Take 100,000 recordings of 10 to 16 seconds at 16 kHz. For i from 0 to 99,999, let s be 160000 + i.
Item i of W is [s], of P is [ceil(s / 512) * 512], and of F is [ceil(s / 512)]. The inputs are:

    wave: n of [~s]
    padded: n of [ceil(~s / block) * block]
    frames: n of [ceil(~s / block)]

| Signature's inputs | Arguments | Answer | Time |
|-|-|-|-|
| wave, frames, padded | W, F, P | block = 512 | 0.3 s |
| wave, padded, frames | W, P, F | block = 512 | **97 s** |
| wave, padded, `block` | P, W, 512 (swapped) | `disagreement` | 0.25 s |
| wave, padded | P, W (swapped) | `no_solution` | **12 minutes** |
| wave, padded | W, P | `undetermined` | **146 s** |

**Right:** the same answers in seconds. README.md says of 100,000 items, "If that size is inside a
rounding, they take seconds", and that a search "takes tens of microseconds". Its warning about a search
that gives up doesn't cover these: in the fourth row, all 99,805 bad items are reported, so their
searches finished. The second row is a good call, with just two inputs in another order. The fourth is
a swap, which is what the library is meant to catch.

### Bug 2: a long item that fails like the others is left out of `positions`
`wave: n of [~s], padded: n of [ceil(~s / block) * block]` with ([160256], [57600512], [160256]) and
([160000], [57600001], [160001]). Item 1 is an hour at 16 kHz.

**Right:** one `no_solution` with positions 0, 1 and 2. Each padded length is less than its recording's,
so no block gives any of them, and README.md says "`positions` has them all, so that a loader can drop
them".

**Got:** positions 0 and 2, and "2 items fail like this". Nothing mentions item 1. A loader that drops
those two is refused again, with "block isn't determined" and no position.

### For the owner to decide
All of these calls are refused, so none lets a bad shape through.
- **Should several rounded lengths fix a size together?** Solving from one length at a time was settled
  before rounding, which makes this gap an everyday one. In the last row above, only 512 fits all the
  items. `x: [floor(n / 2), ceil(n / 2)]` with [3, 4] has only n = 7. Both are `undetermined`.
- **Should rounded lengths that contradict each other be said to disagree?**
  `wave: n of [~s], mel: n of [floor(~s / hop) + 1]` with ([1600], [1600]) and ([11], [3]) only says
  "hop isn't determined". No hop fits, but the message is the one that good data gets.
- **Is the search's limit high enough?** It's reached by about ten minutes of audio. Bug 2's signature
  with ([10000000]) and ([9999999]) is `undetermined`, where ([4800000]) and ([4799999]) is `no_solution`.
- **README.md's "four kinds" of call with one answer that are refused miss a fifth.**
  `x: [#a], y: [a * b]` with [1] and [1] has only a = b = 1, and is `undetermined`. No zero hides a size.
- **Two wrong counts can both go unreported.** `n, m, xs: n of [~t], ys: m of [~t]` with 2, 3 and lists
  of 3 and 2 items only says that the lists differ, and not that either differs from its n or m.

## 2027-01-08, at 27197f0 (a second look at the same code)

Two small bugs. No integer shapes were wrongly accepted, and no signature or shapes caused a panic. The
two bugs above are still open, so these are numbered after them.

**Tried,** through C++ callers of the release build, where the review above didn't look:
- 1.6 million random calls, for what their refusals say. The places, lengths and origins in messages
  about a dimension were checked against the arguments, and so were its causes and `positions` wherever
  the messages gave its sizes. `solving_order` had to be a true order, and no signature that has one
  could be refused for the lack of it.
- 980,000 of those, without rounding, against the build from before the ticket (fd28f83). Every answer
  and message was the same. In 840,000, each item was also passed as an input of its own, which never
  changed what was accepted, or its answer.
- 3.5 million damaged signatures, and 50 odd ones by hand.
- The host: 16 threads on one Contract, Contracts passed between threads, `fork` while busy, calls before
  and after `main`, small stacks, fibers, a lack of memory, and two shared objects in one process.
  Memory stayed level over 150,000 rounds of good and bad calls. Valgrind and Helgrind found nothing,
  and nor did ASan and UBSan on the C++ tests, moves included, which were run without their 1 s limit.
- 26 ways to write a call's braces, README.md's first example, 4,000 inputs, and a million items.

### Bug 3: a fraction in a list's braces compiles, and is cut to a whole number
    double t = 2.5;
    shapes::Contract("xs: n of [~t, d]").solve({shapes::ShapeList{{t, 80}}}).ragged("t");

**Right:** it doesn't compile, as `solve({{t, 80}})` doesn't. NOTES.md says that a length in a call's
braces is an integer of up to 64 bits, and "Any other number doesn't compile". This is how README.md
writes a list in a call.

**Got:** with README.md's command, gcc 12 only gives a narrowing warning, as it does for a harmless
`size_t` there. The call is accepted, with t = {2}. An `__int128` of 2^64 + 2 also becomes 2, and
`Shape{t, 3}` is taken for [2, 3].

### Bug 4: a long list with no rounding takes up to ten times what README.md says
Each list has 100,000 copies of the item shown. The first two rows unfold images into patches:

    xs: n of [c, ~h, ~w], cols: n of [(~h - k + 1) * (~w - k + 1), c * k * k]

| Signature | Items | Answer | Time |
|-|-|-|-|
| as above | [3, 480, 640] and [304964, 27] | k = 3 | **2.5 s** |
| as above | [3, 480, 640] and [27, 304964] (transposed) | `no_solution` | **4.8 s** |
| `tokens: n of [g * g + 1, d]` | [768, 197] (transposed) | `no_solution` | **1.2 s** |

**Right:** the same answers in "about 10 ms, or up to half a second if each has to be tried for a size
that none of them gives". README.md makes an exception only for rounding. The first row is a good call,
in which item 0 alone gives k.

### For the owner to decide
- **Should a filter that's larger than its image get through?** A step may be negative, and two such
  cancel. `x: [h, w], k -> y: [(h - k + 1) * (w - k + 1)]` with [3, 3] and 7 is **accepted**, with
  y = [9], though there are no windows. `y: [h - k + 1, w - k + 1]` is refused. The same rule makes
  `x: [h, w], y: [(h - k + 1) * (w - k + 1)]` with [28, 28] and [676] `undetermined`: k is 3 or 55.
- **Should one bad item, anywhere in a list, get all the good ones dropped?** README.md says that
  positions don't tell which items are wrong, but its example is item 0. With rounding it can be any.
  `wave: n of [~s], mel: n of [floor(~s / hop) + 1]` with ([32000], [32000], [480000]) and
  ([63], [63], [938]) gives hop = 512. With [201] as mel's item 1, the positions are 0 and 2. A loader
  that drops them keeps only the bad item, and is then accepted with hop = 160. Among 1,000 such
  recordings, a bad item 700 had the other 999 reported.
- **Should a call that runs out of memory give back what it took?** It throws `std::bad_alloc`, and later
  calls work, but what it held is leaked. `xs: n of [3, ~h, ~w]` with a million items and 40 MiB to spare
  lost 23 MiB. That matters to a loader that tries again with a smaller batch, and README.md doesn't say.
