import random { Rng }
import ./formula { Bindings }

fn value_of(formula: Str) -> Int {
  signature = parse("x: [a, b] -> y: [{formula}]")
  :length(parsed) = signature.outputs[0].parts[0] else panic("it's a formula")
  parsed.evaluate(Bindings { sizes: [12, 3] }, item: 0)
}

fn error_in(text: Str) -> Text {
  _ = parse(text) catch error { return "{error.line}:{error.column}: {error.message}" }
  "no error"
}

test "a signature has arrays, sizes and outputs" {
  signature = parse("x: [b, _, heads * d ], heads, scale: [] -> y: [b, d], z: []")
  expect signature.size_names == ["b", "heads", "d"]
  expect signature.inputs.map(input => input.name) == ["x", "heads", "scale"]
  expect signature.inputs.map(input => input.kind) == [:array, :size, :array]
  expect signature.inputs[0].axes.map(axis => axis.formula?.text else "_")
    == ["b", "_", "heads * d"]
  expect signature.outputs.map(output => output.parts.size) == [2, 0]
}

test value_of {
  "a + b * 2"         => 18
  "(a + b) * 2"       => 30
  "a - b - 1"         => 8
  "a - (b - 1)"       => 10
  "a / b / 2"         => 2
  "a / b * 2"         => 8
  "b - a + 10"        => 1
  "((a)) * (1+(b*b))" => 120
}

// A formula's text, and the tree that it stands for, in postfix form. Its tightness is 1 for a sum
// or a difference, 2 for a product or a quotient, and 3 for anything else.
data Written { text: Text, postfix: Text, tightness: Int = 3 }

const signs: [(Str, Int); 4] = [("+", 1), ("-", 1), ("*", 2), ("/", 2)]

fn Written.within(self, tightness: Int) -> Text {
  if @tightness < tightness { "({@text})" } else { @text }
}

// Writes an operation with only the parentheses that it needs.
fn operation(left: Written, sign: (Str, Int), right: Written) -> Written {
  (symbol, tightness) = sign
  Written {
    text: "{left.within(tightness)}{symbol}{right.within(tightness + 1)}",
    postfix: "{left.postfix} {right.postfix} {symbol}",
    tightness,
  }
}

// Returns the tree that's read from a formula's text, by following its nodes' operands.
fn postfix_of(text: Str) -> Text {
  signature = parse("x: [*g, {text}]")
  formula = signature.inputs[0].axes[0].formula else panic("it's a formula")
  var trees = List<Text>()
  for node in formula.nodes {
    trees.push(match node {
      :number(number) => "{number}"
      :size(size) => signature.size_names[size]
      :product(group) => "*{signature.group_names[group]}"
      :ragged(name) | :sum(name) | :max(name) => panic("no formula here has ragged length {name}")
      :operation(:add, left, right) => "{trees[left]} {trees[right]} +"
      :operation(:subtract, left, right) => "{trees[left]} {trees[right]} -"
      :operation(:multiply, left, right) => "{trees[left]} {trees[right]} *"
      :operation(:divide, left, right) => "{trees[left]} {trees[right]} /"
      :operation(rounded, left, right) => "{trees[left]} {trees[right]} / {rounded.name}"
    })
  }

  trees[trees.size - 1]
}

// Returns every tree whose leaves are the numbers from `first` to `last`, in order.
fn every_tree(first: Int, last: Int) -> List<Written> {
  if first == last { return [Written { text: "{first}", postfix: "{first}" }] }

  var trees = List<Written>()
  for split in first..last {
    for left in every_tree(first, split) {
      for right in every_tree(split + 1, last) {
        for sign in signs { trees.push(operation(left, sign, right)) }
      }
    }
  }

  trees
}

test "every tree of up to four operations is read back from its shortest text" {
  trees = [0, 1, 2, 3, 4].flat_map(operations => every_tree(0, operations))
  expect trees.size == 1 + 4 + 2 * 16 + 5 * 64 + 14 * 256
  for tree in trees { expect postfix_of(tree.text) == tree.postfix }
}

fn random_blank(edit rng: Rng) -> Text { ["", "", " ", "\n\t"][rng.below(4)] }

fn random_tree(edit rng: Rng, depth: Int) -> Written {
  (leaf, postfix) = [("a", "a"), ("b_2", "b_2"), ("17", "17"), ("prod ( g )", "*g")][rng.below(4)]
  var tree = Written { text: leaf, postfix }
  if depth > 0 and rng.below(5) > 0 {
    left = random_tree(edit rng, depth - 1)
    tree = operation(left, signs[rng.below(4)], random_tree(edit rng, depth - 1))
    if tree.postfix.ends_with("/") and rng.below(2) == 0 {
      word = ["floor", "ceil"][rng.below(2)]
      text = "{word}{random_blank(edit rng)}({tree.text})"
      tree = Written { text, postfix: "{tree.postfix} {word}" }
    }
  }

  while rng.below(4) == 0 {
    tree = Written { text: "({tree.text})", postfix: tree.postfix }
  }

  tree.text = "{random_blank(edit rng)}{tree.text}{random_blank(edit rng)}"
  tree
}

test "a deep tree is read back, whatever blanks and spare parentheses it has" (seed: u64) {
  var rng = random.new(seed)
  tree = random_tree(edit rng, 6)
  expect postfix_of(tree.text) == tree.postfix
}

test "a formula can be of any depth" {
  expect value_of("(1 + ".repeat(20_000) + "a" + ")".repeat(20_000)) == 20_012
  expect value_of("ceil(".repeat(20_000) + "a" + " / 2)".repeat(20_000)) == 1
}

test postfix_of {
  "floor(a / b / 2)"           => "a b / 2 / floor"
  "ceil(a * b / 2) / 3"        => "a b * 2 / ceil 3 /"
  "floor(((a / b)))"           => "a b / floor"
  "floor(ceil / floor) * ceil" => "ceil floor / floor ceil *"
  "floor * (floors / 2)"       => "floor floors 2 / *"
}

test "the last step of a rounding has to be a plain division" {
  word = each("floor", "ceil")
  inside = each("n", "n / 2 + 1", "n / 2 * 2", "1 + n / 2", "n, 2", "floor(n / 2)", "(ceil(n / 2))")
  why = "{word} needs a formula whose last step is a division, as in {word}(a / b)"
  expect error_in("n -> y: [n / 2 + {word}({inside})]") == "1:18: {why}"
  expect error_in("xs: {word}({inside}) of [n]") == "1:5: {why}"
}

test error_in {
  ""                            => "1:1: expected an argument's name"
  "[n]"                         => "1:1: expected an argument's name"
  "x: [n] y: [n]"               => "1:8: expected , or ->"
  "x: [n m]"                    => "1:7: expected , or ]"
  "x: [2n]"                     => "1:6: expected , or ]"
  "x: [n)]"                     => "1:6: expected , or ]"
  "x: [(n]"                     => "1:7: expected )"
  "x: [floor(n / 2]"            => "1:16: expected )"
  "x: [floor(n / 2, 3]"         => "1:16: expected )"
  "x: [floor()]"                => "1:11: expected a name or a number"
  "x: [floors(n / 2)]"          => "1:11: expected , or ]"
  "x: [n +]"                    => "1:8: expected a name or a number"
  "x: [-1]"                     => "1:5: expected a name or a number"
  "x: [2 * _]"                  => "1:9: expected a name or a number"
  "x: [9223372036854775808]"    => "1:5: this number is too large"
  "x: [n],\n x: [n]"            => "2:2: two arguments are named x"
  "x: [n] ->"                   => "1:10: expected an argument's name"
  "x: [n] -> y: [_]"            => "1:15: expected a name or a number"
  "x: [n] -> y: [m]"            => "1:15: no input has a size named m"
  "x: [*a, ...]"                => "1:9: an input can only have one group or ..."
  "x: [*]"                      => "1:6: expected a group's name"
  "x: [*a, a]"                  => "1:9: a is a group, and not a size"
  "x: [a, *a]"                  => "1:9: a is a size, and not a group"
  "x: [...] -> y: [*a]"         => "1:18: no input has a group named a"
  "x: [...] -> y: [...]"        => "1:17: expected a name or a number"
  "x: [#_]"                     => "1:6: expected a name or a number"
  "x: [n] -> y: [#n]"           => "1:15: expected a name or a number"
  "x: [prod(a)]"                => "1:10: no input has a group named a"
  "x: [a, prod(a)]"             => "1:13: a is a size, and not a group"
  "x: n"                        => "1:4: expected `[`"
  "x: (n, m), of: [n]"          => "1:4: expected `[`"
  "xs: of [d]"                  => "1:8: expected a count, and then of"
  "xs: n of d"                  => "1:10: expected `[`"
  "xs: n of m of [d]"           => "1:10: expected `[`"
  "xs: #n of [d]"               => "1:5: a list's count can't have #"
  "xs: *b of [d]"               => "1:5: expected a name or a number"
  "x: [n] -> ys: n of [n]"      => "1:15: an output is one array, and can't be a list"
  "x: [~t]"                     => "1:5: ~ can only be in a list's brackets, so use sum or max here"
  "xs: _ of [~t], ys: ~t of []" => "1:20: ~ can only be in a list's brackets, so use sum or max here"
  "xs: _ of [~t] -> y: [~t]"    => "1:22: ~ can only be in a list's brackets, so use sum or max here"
  "xs: _ of [~t, t]"            => "1:15: t is a ragged length, and not a size"
  "xs: _ of [~t, *t]"           => "1:16: t is a ragged length, and not a group"
  "xs: _ of [*t, ~t]"           => "1:16: t is a group, and not a ragged length"
  "xs: _ of [t] -> y: [max(t)]" => "1:25: t is a size, and not a ragged length"
  "xs: _ of [] -> y: [sum(t)]"  => "1:24: no input has a ragged length named t"
  "xs: _ of [~t, sum(~t)]"      => "1:19: expected a ragged length's name"
  "x: [n] -> y: [n] -> z"       => "1:18: expected ,"
}

test "any text is read or refused" (text: Str) {
  _ = error_in(text)
  _ = error_in("x: [{text}]")
}
