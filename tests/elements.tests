// An output's number of elements has to fit in 64 bits, since the caller allocates that many.

import big { Integer }
import random { Rng }
import shapes { Cause }
import ./helpers { headings, problems, refusal, solve }

const one_hot = "labels: [n], classes -> y: [n, classes]"

test "an output with too many elements is refused" {
  expect refusal(one_hot, "[4] 4611686018427387904")
    == "overflow [0, 1]: output y is [4, 4611686018427387904], whose number of elements overflows "
      + "64 bits (n = 4 from labels axis 0, classes = 4611686018427387904 from argument classes)"
}

test "an output can have 2^63 - 1 elements, and no more" {
  expect solve(one_hot, "[7] 1317624576693539401").outputs == [[7, 1317624576693539401]]
  expect headings(one_hot, "[7] 1317624576693539402") == ["overflow [0, 1]"]
}

test "too many elements only blame the arguments that their lengths came from" {
  signature = "x: [n, d], w: [d] -> y: [n, n]"
  expect solve(signature, "[3037000499, 8] [8]").outputs == [[3037000499, 3037000499]]
  expect headings(signature, "[3037000500, 8] [8]") == ["overflow [0]"]
  expect headings("n -> y: [4294967296, 4294967296]", "1") == ["overflow []"]
}

test "an output with a length of 0 has no elements" {
  signature = "x: [n], m -> y: [n, n, m]"
  expect solve(signature, "[4294967296] 0").outputs == [[4294967296, 4294967296, 0]]
  expect headings(signature, "[4294967296] 1") == ["overflow [0, 1]"]
}

test "a group's lengths make elements like any others" {
  expect refusal("a: [#*b], c: [#*b] -> y: [*b]", "[4294967296, 1] [4294967296]")
    == "overflow [0, 1]: output y is [4294967296, 4294967296], whose number of elements overflows "
      + "64 bits (*b = [4294967296, 4294967296] from a and c)"
}

test "an empty group shares the blame, since another value could have left no elements" {
  signature = "x: [*b], n -> y: [*b, n, n]"
  expect headings(signature, "[] 4294967296") == ["overflow [0, 1]"]
  expect solve(signature, "[0] 4294967296").outputs == [[0, 4294967296, 4294967296]]
}

test "too many elements are reported with other outputs' problems, unless a length is missing" {
  expect headings("x: [n], k -> y: [n, n], z: [n / k]", "[4294967296] 3")
    == ["overflow [0]", "uneven_division [0, 1]"]

  expect headings("x: [n], k -> y: [n, n, n / k]", "[4294967296] 3") == ["uneven_division [0, 1]"]
}

test "neither an input's elements nor the total of the outputs' has a limit" {
  expect solve("x: [n, m] -> y: [n], z: [m]", "[4611686018427387904, 4611686018427387904]").outputs
    == [[4611686018427387904], [4611686018427387904]]
}

// Many pairs of these have a product that's just inside the limit, or just past it.
const edges: List<Int> = [
  0,
  1,
  2,
  7,
  1 << 31,
  3_037_000_499,
  3_037_000_500,
  1 << 32,
  Int.max_value() / 7,
  Int.max_value() / 7 + 1,
  1 << 62,
  Int.max_value(),
]

fn random_length(edit rng: Rng) -> Int { edges[rng.below(edges.size)] }

fn random_group(edit rng: Rng) -> List<Int> {
  List.filled_by(rng.below(3), _ => random_length(edit rng))
}

// Something that an output can have, with its lengths in one call and the arguments that they come
// from. It has none if it's an uneven division.
type Piece { text: Text, lengths: List<Int>?, sources: List<Int> }

// The last input only repeats what the others say, so it's never to blame.
const inputs = "a, x: [b], w: [b - c], p: [*g], q: [#*h], r: [#*h], spare: [b, *g]"

// Returns arguments that fit `inputs`, and the pieces that outputs can be made of.
fn random_arguments(edit rng: Rng) -> (Text, List<Piece>) {
  (a, b, number) = (random_length(edit rng), random_length(edit rng), random_length(edit rng))
  c = min(b, random_length(edit rng))
  (g, h) = (random_group(edit rng), random_group(edit rng))
  stretched = h.map(length => if rng.below(2) == 0 { 1 } else { length })
  pieces: List<Piece> = [
    Piece { text: "{number}", lengths: [number], sources: [] },
    Piece { text: "a", lengths: [a], sources: [0] },
    Piece { text: "a / 2", lengths: if a % 2 == 0 { [a / 2] } else { none }, sources: [0] },
    Piece { text: "b", lengths: [b], sources: [1] },
    Piece { text: "c", lengths: [c], sources: [1, 2] },
    Piece { text: "*g", lengths: g, sources: [3] },
    Piece { text: "*h", lengths: h, sources: [4, 5] },
  ]

  ("{a} [{b}] [{b - c}] {g} {stretched} {h} {[b] + g}", pieces)
}

fn shape_of(pieces: [Piece]) -> List<Int> {
  pieces.flat_map(piece => piece.lengths else panic("each piece has its lengths"))
}

// Returns how each of an output's problems has to begin.
fn expected_problems(name: Str, pieces: [Piece]) -> List<Text> {
  uneven = pieces.filter(piece => piece.lengths is none)
  if not uneven.is_empty() {
    return uneven.map(piece => "uneven_division {piece.sources}: output {name} axis ")
  }

  var elements = Integer.from_int(1)
  for length in shape_of(pieces) { elements = elements.mul_int(length) }
  if elements.to_int() is not none { return [] }

  sources = Set.of(pieces.flat_map(piece => piece.sources)).keys().sorted()
  ["overflow {sources}: output {name} is {shape_of(pieces)}, whose number of elements overflows"]
}

test "random outputs are refused just where exact arithmetic says, with the right blame" {
  set_time_limit(120s)
  var rng = random.new(1), endings = Map<Cause?, Int>()
  for _ in 0..3_000 {
    (call, pieces) = random_arguments(edit rng)
    var written = List<Text>(), outputs = List<List<Piece>>(), expected = List<Text>()
    for at in 0..=rng.below(3) {
      output = List.filled_by(rng.below(5), _ => pieces[rng.below(pieces.size)])
      written.push("y{at}: [{output.map(piece => piece.text).join(", ")}]")
      expected.append(expected_problems("y{at}", output))
      outputs.push(output)
    }

    signature = "{inputs} -> {written.join(", ")}"
    endings.increment(problems(signature, call).first()?.cause)
    if expected.is_empty() {
      expect "{solve(signature, call).outputs}" == "{outputs.map(output => shape_of(output))}"
    } else {
      found = refusal(signature, call)
      expect found.lines().size == expected.size
      for at, line in found.lines() { expect line.first_bytes(expected[at].size) == expected[at] }
    }
  }

  expect endings.size == 3 and endings.all((_, count) => count >= 300)
}
