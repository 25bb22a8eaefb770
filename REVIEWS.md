# Reviews

## 2027-01-08, at f140c35 (after rounding)

Two bugs, both in solving a list for a size that's inside a rounding. No call was wrongly accepted, no
size or output was wrong, and nothing panicked. Here a list is written in parentheses.

**Tried,** through a C++ caller of the release build, against a separate model with exact arithmetic:
- 4 million random output formulas, with sizes up to 2^63 - 1.
- 900,000 random formulas to solve, most of them built from a known answer.
- 600,000 random calls that mix lists, ragged lengths, groups, `#` and rounding. Accepted shapes had to
  fit, blamed arguments had to fail together for small sizes, and reversing the items or the inputs
  mustn't change whether the call was accepted.
- By hand: slips around `floor` and `ceil`, the 64-bit edges, 100,000 nested roundings, lists of
  100,000, and the gaps that README.md and NOTES.md name. The C++ wrapper's moves were only read.

### Bug 1: a long list takes minutes when it's padded to a multiple of an unknown size
Take 100,000 recordings of 10 to 16 seconds at 16 kHz. For i from 0 to 99,999, let s be 160000 + i.
Item i of W is [s], of P is [ceil(s / 512) * 512], and of F is [ceil(s / 512)]. The inputs are:

    wave: n of [~s]
    padded: n of [ceil(~s / block) * block]
    frames: n of [ceil(~s / block)]

| Signature's inputs | Arguments | Answer | Time |
|-|-|-|-|
| wave, frames, padded | W, F, P | block = 512 | 0.3 s |
| wave, padded, frames | W, P, F | block = 512 | **97 s** |
| wave, padded, `block` | P, W, 512 (swapped) | `disagreement` | 0.25 s |
| wave, padded | P, W (swapped) | `no_solution` | **12 minutes** |
| wave, padded | W, P | `undetermined` | **146 s** |

**Right:** the same answers in seconds. README.md says of 100,000 items, "If that size is inside a
rounding, they take seconds", and that a search "takes tens of microseconds". Its warning about a search
that gives up doesn't cover these: in the fourth row, all 99,805 bad items are reported, so their
searches finished. The second row is a good call, with just two inputs in another order. The fourth is
a swap, which is what the library is meant to catch.

### Bug 2: a long item that fails like the others is left out of `positions`
`wave: n of [~s], padded: n of [ceil(~s / block) * block]` with ([160256], [57600512], [160256]) and
([160000], [57600001], [160001]). Item 1 is an hour at 16 kHz.

**Right:** one `no_solution` with positions 0, 1 and 2. Each padded length is less than its recording's,
so no block gives any of them, and README.md says "`positions` has them all, so that a loader can drop
them".

**Got:** positions 0 and 2, and "2 items fail like this". Nothing mentions item 1. A loader that drops
those two is refused again, with "block isn't determined" and no position.

### For the owner to decide
All of these calls are refused, so none lets a bad shape through.
- **Should several rounded lengths fix a size together?** Solving from one length at a time was settled
  before rounding, which makes this gap an everyday one. In the last row above, only 512 fits all the
  items. `x: [floor(n / 2), ceil(n / 2)]` with [3, 4] has only n = 7. Both are `undetermined`.
- **Should rounded lengths that contradict each other be said to disagree?**
  `wave: n of [~s], mel: n of [floor(~s / hop) + 1]` with ([1600], [1600]) and ([11], [3]) only says
  "hop isn't determined". No hop fits, but the message is the one that good data gets.
- **Is the search's limit high enough?** It's reached by about ten minutes of audio. Bug 2's signature
  with ([10000000]) and ([9999999]) is `undetermined`, where ([4800000]) and ([4799999]) is `no_solution`.
- **README.md's "four kinds" of call with one answer that are refused miss a fifth.**
  `x: [#a], y: [a * b]` with [1] and [1] has only a = b = 1, and is `undetermined`. No zero hides a size.
- **Two wrong counts can both go unreported.** `n, m, xs: n of [~t], ys: m of [~t]` with 2, 3 and lists
  of 3 and 2 items only says that the lists differ, and not that either differs from its n or m.
