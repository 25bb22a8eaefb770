// An output's number of elements has to fit in 64 bits, since the caller allocates that many.

import big { Integer }
import random { Rng }
import ./helpers { refusal, solve }

const one_hot = "labels: [n], classes -> y: [n, classes]"

test "an output with too many elements to count is refused" {
  expect refusal(one_hot, "[4] 4611686018427387904")
    == "overflow [0, 1]: output y is [4, 4611686018427387904], whose number of elements overflows "
      + "64 bits (n = 4 from labels axis 0, classes = 4611686018427387904 from argument classes)"
}

test "an output can have 2^63 - 1 elements, and no more" {
  expect solve(one_hot, "[7] 1317624576693539401").outputs == [[7, 1317624576693539401]]
  expect blame(one_hot, "[7] 1317624576693539402") == ["overflow [0, 1]"]
}

test "a count only blames the arguments that its lengths came from" {
  signature = "x: [n, d], w: [d] -> y: [n, n]"
  expect solve(signature, "[3037000499, 8] [8]").outputs == [[3037000499, 3037000499]]
  expect blame(signature, "[3037000500, 8] [8]") == ["overflow [0]"]
  expect blame("n -> y: [4294967296, 4294967296]", "1") == ["overflow []"]
}

test "an output with a length of 0 has no elements" {
  signature = "x: [n], m -> y: [n, n, m]"
  expect solve(signature, "[4294967296] 0").outputs == [[4294967296, 4294967296, 0]]
  expect blame(signature, "[4294967296] 1") == ["overflow [0, 1]"]
}

test "a group's lengths count like any others" {
  expect refusal("a: [#*b], c: [#*b] -> y: [*b]", "[4294967296, 1] [4294967296]")
    == "overflow [0, 1]: output y is [4294967296, 4294967296], whose number of elements overflows "
      + "64 bits (*b = [4294967296, 4294967296] from a and c)"
}

test "an empty group shares the blame, since another value could have mended the count" {
  signature = "x: [*b], n -> y: [*b, n, n]"
  expect blame(signature, "[] 4294967296") == ["overflow [0, 1]"]
  expect solve(signature, "[0] 4294967296").outputs == [[0, 4294967296, 4294967296]]
}

test "a count is reported with the other outputs' problems, unless it lacks a length" {
  expect blame("x: [n], k -> y: [n, n], z: [n / k]", "[4294967296] 3")
    == ["overflow [0]", "uneven_division [0, 1]"]

  expect blame("x: [n], k -> y: [n, n, n / k]", "[4294967296] 3") == ["uneven_division [0, 1]"]
}

test "neither an input nor the total of the outputs is counted" {
  expect solve("x: [n, m] -> y: [n], z: [m]", "[4611686018427387904, 4611686018427387904]").outputs
    == [[4611686018427387904], [4611686018427387904]]
}

// Returns each problem's cause and the arguments that it blames.
fn blame(signature: Str, call: Str) -> List<Text> {
  refusal(signature, call).lines().map(line => Text(line.cut(':').0))
}

// Many pairs of these have a product that's just inside the limit, or just past it.
const edges: List<Int> = [
  0,
  1,
  2,
  7,
  1 << 31,
  3_037_000_499,
  3_037_000_500,
  1 << 32,
  Int.max_value() / 7,
  Int.max_value() / 7 + 1,
  1 << 62,
  Int.max_value(),
]

fn random_length(edit rng: Rng) -> Int { edges[rng.below(edges.size)] }

fn random_group(edit rng: Rng) -> List<Int> {
  List.filled_by(rng.below(3), _ => random_length(edit rng))
}

// Something that an output can have, with its lengths in one call and the arguments that they come
// from. It has none if it's an uneven division.
type Part { text: Text, lengths: List<Int>?, sources: List<Int> }

// The last input only repeats what the others say, so it's never to blame.
const inputs = "a, x: [b], w: [b - c], p: [*g], q: [#*h], r: [#*h], spare: [b, *g]"

// Returns a call that fits `inputs`, and the parts that outputs can be made of.
fn random_call(edit rng: Rng) -> (Text, List<Part>) {
  (a, b, number) = (random_length(edit rng), random_length(edit rng), random_length(edit rng))
  c = min(b, random_length(edit rng))
  (g, h) = (random_group(edit rng), random_group(edit rng))
  stretched = h.map(length => if rng.below(2) == 0 { 1 } else { length })
  parts: List<Part> = [
    Part { text: "{number}", lengths: [number], sources: [] },
    Part { text: "a", lengths: [a], sources: [0] },
    Part { text: "a / 2", lengths: if a % 2 == 0 { [a / 2] } else { none }, sources: [0] },
    Part { text: "b", lengths: [b], sources: [1] },
    Part { text: "c", lengths: [c], sources: [1, 2] },
    Part { text: "*g", lengths: g, sources: [3] },
    Part { text: "*h", lengths: h, sources: [4, 5] },
  ]

  ("{a} [{b}] [{b - c}] {g} {stretched} {h} {[b] + g}", parts)
}

fn shape_of(parts: [Part]) -> List<Int> {
  parts.flat_map(part => part.lengths else panic("each part has its lengths"))
}

// Returns how each of an output's problems has to begin.
fn problems_of(name: Str, parts: [Part]) -> List<Text> {
  uneven = parts.filter(part => part.lengths is none)
  if not uneven.is_empty() {
    return uneven.map(part => "uneven_division {part.sources}: output {name} axis ")
  }

  var count = Integer.from_int(1)
  for length in shape_of(parts) { count = count.mul_int(length) }
  if count.to_int() is not none { return [] }

  sources = Set.of(parts.flat_map(part => part.sources)).keys().sorted()
  ["overflow {sources}: output {name} is {shape_of(parts)}, whose number of elements overflows"]
}

test "random outputs are refused just where exact arithmetic says, with the right blame" {
  set_time_limit(120s)
  var rng = random.new(1), endings = Map<Text, Int>()
  for _ in 0..3_000 {
    (call, parts) = random_call(edit rng)
    var written = List<Text>(), outputs = List<List<Part>>(), expected = List<Text>()
    for at in 0..=rng.below(3) {
      output = List.filled_by(rng.below(5), _ => parts[rng.below(parts.size)])
      written.push("y{at}: [{output.map(part => part.text).join(", ")}]")
      expected.append(problems_of("y{at}", output))
      outputs.push(output)
    }

    signature = "{inputs} -> {written.join(", ")}"
    found = refusal(signature, call)
    endings.increment(found.cut(' ').0)
    if expected.is_empty() {
      expect "{solve(signature, call).outputs}" == "{outputs.map(output => shape_of(output))}"
    } else {
      expect found.lines().size == expected.size
      for at, line in found.lines() { expect line.first_bytes(expected[at].size) == expected[at] }
    }
  }

  expect endings.size == 3 and endings.all((_, count) => count >= 300)
}
