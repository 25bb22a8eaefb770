// A slow, plain model of what a signature means, written from README.md. It shares no code with the
// library, and finds sizes by trying them all. It has the sizes a, b and c, and one group, g.

pub const names: [Str; 3] = ["a", "b", "c"]

pub type Expr = number(Int) | name(Size) | product | binary(Char, Expr, Expr)

// The Bools say whether the part may stretch.
pub type Part = length(Expr, Bool) | any_length | group(Bool) | dots

// An input that's a size has one part, which is its name.
pub data Input { parts: List<Part>, lengths: List<Int>, is_size: Bool = false }

// A signature with one output, which is `[*g, output]` if the inputs have g, and a call of it.
pub data Call { inputs: List<Input>, output: Expr }

// A value for every name.
pub data World { sizes: [Int; 3], group: List<Int> }

// Writes only the parentheses that are needed.
pub fn Expr.text(self) -> Text {
  match self {
    :number(number) => "{number}"
    :name(name) => names[name]
    :product => "prod(g)"
    :binary(sign, left, right) =>
      "{left.text_within(@tightness())} {sign} {right.text_within(@tightness() + 1)}"
  }
}

fn Expr.text_within(self, tightness: Int) -> Text {
  if @tightness() < tightness { "({@text()})" } else { @text() }
}

fn Expr.tightness(self) -> Int {
  match self {
    :binary('+' | '-', _, _) => 1
    :binary(_, _, _) => 2
    else => 3
  }
}

pub fn Expr.has(self, name: Size) -> Bool {
  match self {
    :name(other) => other == name
    :binary(_, left, right) => left.has(name) or right.has(name)
    :number(_) | :product => false
  }
}

fn Expr.has_product(self) -> Bool {
  match self {
    :product => true
    :binary(_, left, right) => left.has_product() or right.has_product()
    :number(_) | :name(_) => false
  }
}

pub fn Expr.value(self, world: World) -> Int? {
  match self {
    :number(number) => number
    :name(name) => world.sizes[name]
    :product => {
      var product = 1
      for length in world.group { product *= length }
      product
    }
    :binary(sign, left, right) => {
      (x, y) = (try left.value(world), try right.value(world))
      match sign {
        '+' => x + y
        '-' => x - y
        '*' => x * y
        else => if y != 0 and x % y == 0 { x / y } else { none }
      }
    }
  }
}

fn Part.text(self) -> Text {
  match self {
    :length(expr, may_stretch) => if may_stretch { "#{expr.text()}" } else { expr.text() }
    :any_length => "_"
    :group(may_stretch) => if may_stretch { "#*g" } else { "*g" }
    :dots => "..."
  }
}

pub fn Call.signature(self) -> Text {
  var inputs = List<Text>()
  for at, input in @inputs {
    parts = input.parts.map(part => part.text()).join(", ")
    inputs.push(if input.is_size { parts } else { "x{at}: [{parts}]" })
  }

  "{inputs.join(", ")} -> y: [{if @has_group() { "*g, " } else { "" }}{@output.text()}]"
}

pub fn Call.has_group(self) -> Bool {
  @inputs.any(input => input.parts.any(part => part is :group(_)))
}

pub fn Call.output_shape(self, world: World) -> List<Int>? {
  length = try @output.value(world)
  if length < 0 { return none }
  if @has_group() { world.group + [length] } else { [length] }
}

// One part of an input, with the lengths that the call has for it.
pub data Use { input: Size, part: Part, lengths: List<Int> }

// Returns none if the input has the wrong rank.
pub fn Call.uses_in(self, at: Size) -> List<Use>? {
  input = @inputs[at]
  var uses = List<Use>(), start = 0
  for part in input.parts {
    count = if part is :group(_) | :dots { input.lengths.size - input.parts.size + 1 } else { 1 }
    if count < 0 or start + count > input.lengths.size { return none }
    uses.push(Use { input: at, part, lengths: input.lengths[start..start + count] })
    start += count
  }

  if start == input.lengths.size { uses } else { none }
}

pub fn Use.fits(self, world: World) -> Bool {
  match @part {
    :any_length | :dots => true
    :length(expr, may_stretch) => expr.value(world) is some(value)
      and value >= 0
      and (@lengths[0] == value or (may_stretch and @lengths[0] == 1))
    :group(false) => @lengths == world.group
    :group(true) => {
      if @lengths.size > world.group.size { return false }
      for back in 0..@lengths.size {
        length = from_end(@lengths, back)
        if length != 1 and length != from_end(world.group, back) { return false }
      }

      true
    }
  }
}

fn from_end(lengths: [Int], back: Int) -> Int? { lengths.get(lengths.size - 1 - back) }

// Returns the uses of a size, if they're all a plain `#name`.
pub fn broadcast_uses(uses: [Use], name: Size) -> List<Use>? {
  found = uses.filter(each => each.part is :length(expr, _) and expr.has(name))
  if found.all(each => each.part == :length(:name(name), true)) { found } else { none }
}

// Whether the inputs only have the group as `#*g`.
fn is_group_broadcast(uses: [Use]) -> Bool {
  not uses.any(each => {
    each.part is :group(false) or (each.part is :length(expr, _) and expr.has_product())
  })
}

// Whether no broadcast is any larger than its uses make it. One that an input outside `chosen` has
// a say in may be anything.
pub fn stretches_no_further(uses: [Use], chosen: [Size], world: World) -> Bool {
  for name, size in world.sizes {
    found = broadcast_uses(uses, name) else continue
    if found.is_empty() or not found.all(each => chosen.has(each.input)) { continue }
    if size != 1 and not found.any(each => each.lengths[0] == size) { return false }
  }

  if not is_group_broadcast(uses) { return true }
  found = uses.filter(each => each.part is :group(_))
  if found.is_empty() or not found.all(each => chosen.has(each.input)) { return true }
  for back in 0..world.group.size {
    length = from_end(world.group, back)
    if not found.any(each => from_end(each.lengths, back) == length) { return false }
  }

  true
}

// Returns every small world in which the chosen inputs fit. The other inputs may be anything.
pub fn worlds_that_fit(uses: [Use], chosen: [Size]) -> List<World> {
  checked = uses.filter(each => chosen.has(each.input))
  var groups: List<List<Int>> = [[]]
  for x in 0..5 {
    groups.push([x])
    for y in 0..5 { groups.push([x, y]) }
  }

  if not uses.any(each => each.part is :group(_)) { groups.truncate(1) }
  limits = List.filled_by(3, name => if mentions(uses, name) { 7 } else { 1 })

  var worlds = List<World>()
  for group in groups {
    var world = World { sizes: [0, 0, 0], group }
    if checked.any(each => each.part is :group(_) and not each.fits(world)) { continue }
    for code in 0..limits[0] * limits[1] * limits[2] {
      world.sizes = [code % limits[0], code / limits[0] % limits[1], code / limits[0] / limits[1]]
      if checked.all(each => each.fits(world)) and stretches_no_further(uses, chosen, world) {
        worlds.push(world)
      }
    }
  }

  worlds
}

pub fn mentions(uses: [Use], name: Size) -> Bool {
  uses.any(each => each.part is :length(expr, _) and expr.has(name))
}

// Whether the sizes can be found one at a time, each from one length, given a world that fits.
pub fn is_fixed_one_at_a_time(uses: [Use], world: World) -> Bool {
  // If a group fits and may stretch everywhere, it still fits with a 1 put in front of it.
  if not is_group_broadcast(uses) and not uses.any(each => each.part is :group(false)) {
    return false
  }

  var open = [0, 1, 2].filter(name => broadcast_uses(uses, name) is none)
  while open.find_where(name => uses.any(each => fixes(each, name, open, world))) is some(at) {
    _ = open.remove(at)
  }

  open.is_empty()
}

fn fixes(each: Use, name: Size, open: [Int], world: World) -> Bool {
  :length(expr, may_stretch) = each.part else return false
  if open.filter(other => expr.has(other)) != [name] { return false }
  if may_stretch and each.lengths[0] == 1 { return false }

  // It doesn't count if only a remainder rules the others out, as in `0 * (1 / a)`.
  var trial = copy world, answers = 0, answers_with_fractions = 0
  for size in 0..100 {
    trial.sizes[name] = size
    if each.fits(trial) { answers += 1 }
    (over, under) = expr.fraction(trial)
    if over == under * each.lengths[0] { answers_with_fractions += 1 }
  }

  answers == 1 and answers_with_fractions < 100
}

fn Expr.fraction(self, world: World) -> (Int, Int) {
  :binary(sign, left, right) = self else return (@value(world) else panic("a leaf has a value"), 1)
  (a, b) = left.fraction(world)
  (c, d) = right.fraction(world)
  match sign {
    '+' => (a * d + c * b, b * d)
    '-' => (a * d - c * b, b * d)
    '*' => (a * c, b * d)
    else => (a * d, b * c)
  }
}
