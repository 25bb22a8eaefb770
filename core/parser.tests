import ./formula { Bindings }

fn value_of(formula: Str) -> Int {
  signature = parse("x: [a, b] -> y: [{formula}]")
  :length(parsed) = signature.outputs[0].parts[0] else panic("it's a formula")
  parsed.evaluate(Bindings { sizes: [12, 3] })
}

fn error_in(text: Str) -> Text {
  _ = parse(text) catch error { return "{error.line}:{error.column}: {error.message}" }
  "no error"
}

test "a signature has arrays, sizes and outputs" {
  signature = parse("x: [b, _, heads * d ], heads, scale: [] -> y: [b, d], z: []")
  expect signature.size_names == ["b", "heads", "d"]
  expect signature.inputs.map(input => input.name) == ["x", "heads", "scale"]
  expect signature.inputs.map(input => input.kind) == [:array, :size, :array]
  expect signature.inputs[0].axes.map(axis => axis.formula?.text else "_")
    == ["b", "_", "heads * d"]
  expect signature.outputs.map(output => output.parts.size) == [2, 0]
}

test value_of {
  "a + b * 2"         => 18
  "(a + b) * 2"       => 30
  "a - b - 1"         => 8
  "a - (b - 1)"       => 10
  "a / b / 2"         => 2
  "a / b * 2"         => 8
  "b - a + 10"        => 1
  "((a)) * (1+(b*b))" => 120
}

test "a formula can be of any depth" {
  expect value_of("(1 + ".repeat(20_000) + "a" + ")".repeat(20_000)) == 20_012
}

test error_in {
  ""                         => "1:1: expected an argument's name"
  "[n]"                      => "1:1: expected an argument's name"
  "x: [n] y: [n]"            => "1:8: expected , or ->"
  "x: [n m]"                 => "1:7: expected , or ]"
  "x: [2n]"                  => "1:6: expected , or ]"
  "x: [n)]"                  => "1:6: expected , or ]"
  "x: [(n]"                  => "1:7: expected )"
  "x: [n +]"                 => "1:8: expected a name or a number"
  "x: [-1]"                  => "1:5: expected a name or a number"
  "x: [2 * _]"               => "1:9: expected a name or a number"
  "x: [9223372036854775808]" => "1:5: this number is too large"
  "x: [n],\n x: [n]"         => "2:2: two arguments are named x"
  "x: [n] ->"                => "1:10: expected an argument's name"
  "x: [n] -> y: [_]"         => "1:15: expected a name or a number"
  "x: [n] -> y: [m]"         => "1:15: no input has a size named m"
  "x: [*a, ...]"             => "1:9: an input can only have one group or ..."
  "x: [*]"                   => "1:6: expected a group's name"
  "x: [*a, a]"               => "1:9: a is a group, and not a size"
  "x: [a, *a]"               => "1:9: a is a size, and not a group"
  "x: [...] -> y: [*a]"      => "1:18: no input has a group named a"
  "x: [...] -> y: [...]"     => "1:17: expected a name or a number"
  "x: [#_]"                  => "1:6: expected a name or a number"
  "x: [n] -> y: [#n]"        => "1:15: expected a name or a number"
  "x: [prod(a)]"             => "1:10: no input has a group named a"
  "x: [a, prod(a)]"          => "1:13: a is a size, and not a group"
  "x: [n] -> y: [n] -> z"    => "1:18: expected ,"
}

test "any text is read or refused" (text: Str) {
  _ = error_in(text)
  _ = error_in("x: [{text}]")
}
