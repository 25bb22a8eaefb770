// A slow, plain model of what a signature means, written from README.md. It shares no code with the
// library, and finds sizes by trying them all. It has three sizes and two groups.

pub const names: [Str; 3] = ["a", "b", "c"]
pub const group_names: [Str; 2] = ["g", "h"]

pub type Expr = number(Int) | name(Size) | product(Size) | binary(Char, Expr, Expr)

// The Bools say whether the part may stretch.
pub type Part = length(Expr, Bool) | any_length | group(Size, Bool) | dots

// An input that's a size has one part, which is its name.
pub data Input { parts: List<Part>, lengths: List<Int>, is_size: Bool = false }

// A signature with one output, which has the inputs' groups and then `output`, and a call of it.
pub data Call { inputs: List<Input>, output: Expr }

// A value for every name.
pub data World { sizes: [Int; 3], groups: [List<Int>; 2] }

// Writes only the parentheses that are needed.
pub fn Expr.text(self) -> Text {
  match self {
    :number(number) => "{number}"
    :name(name) => names[name]
    :product(group) => "prod({group_names[group]})"
    :binary(sign, left, right) =>
      "{left.text_within(@tightness())} {sign} {right.text_within(@tightness() + 1)}"
  }
}

fn Expr.text_within(self, tightness: Int) -> Text {
  if @tightness() < tightness { "({@text()})" } else { @text() }
}

fn Expr.tightness(self) -> Int {
  match self {
    :binary('+' | '-', _, _) => 1
    :binary(_, _, _) => 2
    else => 3
  }
}

pub fn Expr.has(self, name: Size) -> Bool {
  match self {
    :name(other) => other == name
    :binary(_, left, right) => left.has(name) or right.has(name)
    :number(_) | :product(_) => false
  }
}

fn Expr.has_product(self, group: Size) -> Bool {
  match self {
    :product(other) => other == group
    :binary(_, left, right) => left.has_product(group) or right.has_product(group)
    :number(_) | :name(_) => false
  }
}

pub fn Expr.value(self, world: World) -> Int? {
  @work_out(world) catch _ { return none }
}

pub type Fault = uneven_division | division_by_zero | overflow

pub fn Expr.work_out(self, world: World) -> Int fails Fault {
  match self {
    :number(number) => number
    :name(name) => world.sizes[name]
    :product(group) => product_of(world.groups[group])
    :binary(sign, left, right) => operate(sign, left.work_out(world), right.work_out(world))
  }
}

// Any 0 comes first, so that a product only overflows if its value does.
fn product_of(lengths: [Int]) -> Int fails Fault {
  var product = 1
  for length in lengths.sorted() { product = operate('*', product, length) }
  product
}

fn operate(sign: Char, x: i128, y: i128) -> Int fails Fault {
  exact = match sign {
    '+' => x + y
    '-' => x - y
    '*' => x * y
    else => {
      if y == 0 { fail :division_by_zero }
      if x % y != 0 { fail :uneven_division }
      x / y
    }
  }

  Int.of(exact) else fail :overflow
}

pub fn Part.is_group(self, group: Size) -> Bool { self is :group(other, _) and other == group }

pub fn Part.has_product(self, group: Size) -> Bool {
  self is :length(expr, _) and expr.has_product(group)
}

pub fn Part.has(self, name: Size) -> Bool { self is :length(expr, _) and expr.has(name) }

fn Part.is_variadic(self) -> Bool { self is :group(_, _) | :dots }

fn Part.text(self) -> Text {
  match self {
    :length(expr, may_stretch) => if may_stretch { "#{expr.text()}" } else { expr.text() }
    :any_length => "_"
    :group(group, may_stretch) => "{if may_stretch { "#" } else { "" }}*{group_names[group]}"
    :dots => "..."
  }
}

pub fn Call.signature(self) -> Text {
  var inputs = List<Text>()
  for at, input in @inputs {
    parts = input.parts.map(part => part.text()).join(", ")
    inputs.push(if input.is_size { parts } else { "x{at}: [{parts}]" })
  }

  groups = @groups().map(group => "*{group_names[group]}, ").join("")
  "{inputs.join(", ")} -> y: [{groups}{@output.text()}]"
}

fn Call.groups(self) -> List<Int> {
  [0, 1].filter(group => @inputs.any(input => input.parts.any(part => part.is_group(group))))
}

// Returns none if a length is missing or negative, or if there are too many elements.
pub fn Call.output_shape(self, world: World) -> List<Int>? {
  length = try @output.value(world)
  if length < 0 { return none }
  shape = @groups().flat_map(group => world.groups[group]) + [length]
  _ = product_of(shape) catch _ { return none }
  shape
}

// One part of an input, with the lengths that the call has for it. Messages call it by its `place`.
pub data Use { input: Size, part: Part, lengths: List<Int>, place: Text }

fn Input.place_of(self, name: Str, position: Size) -> Text {
  if @is_size { return "argument {@parts[position].text()}" }
  if @parts[position].is_variadic() { return name }
  is_from_end = @parts[..position].any(part => part.is_variadic())
  "{name} axis {if is_from_end { position - @parts.size } else { position }}"
}

// Returns none if the input has the wrong rank.
fn Call.uses_in(self, at: Size) -> List<Use>? {
  input = @inputs[at]
  var uses = List<Use>(), start = 0
  for position, part in input.parts {
    count = if part.is_variadic() { input.lengths.size - input.parts.size + 1 } else { 1 }
    if count < 0 or start + count > input.lengths.size { return none }
    place = input.place_of("x{at}", position)
    uses.push(Use { input: at, part, lengths: input.lengths[start..start + count], place })
    start += count
  }

  if start == input.lengths.size { uses } else { none }
}

pub fn Call.everyone(self) -> List<Size> { List.filled_by(@inputs.size, at => Size(at)) }

pub fn Call.all_uses(self) -> List<Use> {
  @everyone().flat_map(at => @uses_in(at) else panic("each input has the right rank"))
}

pub fn Use.fits(self, world: World) -> Bool {
  match @part {
    :any_length | :dots => true
    :length(expr, may_stretch) => expr.value(world) is some(value)
      and value >= 0
      and (@lengths[0] == value or (may_stretch and @lengths[0] == 1))
    :group(group, false) => @lengths == world.groups[group]
    :group(group, true) => {
      if @lengths.size > world.groups[group].size { return false }
      for back in 0..@lengths.size {
        length = from_end(@lengths, back)
        if length != 1 and length != from_end(world.groups[group], back) { return false }
      }

      true
    }
  }
}

fn from_end(lengths: [Int], back: Int) -> Int? { lengths.get(lengths.size - 1 - back) }

// Returns the uses of a size, if they're all a plain `#name`.
pub fn broadcast_uses(uses: [Use], name: Size) -> List<Use>? {
  found = uses.filter(each => each.part.has(name))
  if found.all(each => each.part == :length(:name(name), true)) { found } else { none }
}

// Whether the inputs only have the group as `#*g`.
pub fn is_group_broadcast(uses: [Use], group: Size) -> Bool {
  not uses.any(each => each.part == :group(group, false) or each.part.has_product(group))
}

// Whether no broadcast is any larger than its uses make it. One that an input outside `chosen` has
// a say in may be anything.
pub fn stretches_no_further(uses: [Use], chosen: [Size], world: World) -> Bool {
  for name, size in world.sizes {
    found = broadcast_uses(uses, name) else continue
    if found.is_empty() or not found.all(each => chosen.has(each.input)) { continue }
    if size != 1 and not found.any(each => each.lengths[0] == size) { return false }
  }

  for group, lengths in world.groups {
    if not is_group_broadcast(uses, group) { continue }
    found = uses.filter(each => each.part.is_group(group))
    if not found.all(each => chosen.has(each.input)) { continue }
    for back in 0..lengths.size {
      length = from_end(lengths, back)
      if not found.any(each => from_end(each.lengths, back) == length) { return false }
    }
  }

  true
}

// Returns every small world in which the chosen inputs fit. The other inputs may be anything. A
// name is left at 0, or empty, if neither the chosen inputs nor `output` have it.
pub fn worlds_that_fit(uses: [Use], chosen: [Size], output: Expr = :number(0)) -> List<World> {
  checked = uses.filter(each => chosen.has(each.input))
  parts = checked.map(each => each.part) + [:length(output, false)]
  limits = List.filled_by(3, name => if parts.any(part => part.has(name)) { 7 } else { 1 })
  choices = List.filled_by(2, group => groups_to_try(group, parts, checked))

  var worlds = List<World>()
  for g in choices[0] {
    for h in choices[1] {
      var world = World { sizes: [0, 0, 0], groups: [g, h] }
      for code in 0..limits[0] * limits[1] * limits[2] {
        world.sizes = [code % limits[0], code / limits[0] % limits[1], code / limits[0] / limits[1]]
        if checked.all(each => each.fits(world)) and stretches_no_further(uses, chosen, world) {
          worlds.push(world)
        }
      }
    }
  }

  worlds
}

// Returns the small values of a group that fit wherever the checked uses have the group itself.
fn groups_to_try(group: Size, parts: [Part], checked: [Use]) -> List<List<Int>> {
  var values: List<List<Int>> = [[]]
  if not parts.any(part => part.is_group(group) or part.has_product(group)) { return values }
  for x in 0..5 {
    values.push([x])
    for y in 0..5 { values.push([x, y]) }
  }

  values.filter(value => {
    world = World { sizes: [0, 0, 0], groups: [value, value] }
    checked.all(each => not each.part.is_group(group) or each.fits(world))
  })
}

// If a group fits and may stretch everywhere, it still fits with a 1 put in front of it.
pub fn has_open_group(uses: [Use]) -> Bool {
  [0, 1].any(group => {
    not is_group_broadcast(uses, group) and not uses.any(each => each.part == :group(group, false))
  })
}

// Whether the sizes can be found one at a time, each from one length, given a world that fits.
pub fn is_fixed_one_at_a_time(uses: [Use], world: World) -> Bool {
  not has_open_group(uses) and sizes_left_open(uses, world).is_empty()
}

// Returns the sizes that can't be found that way.
pub fn sizes_left_open(uses: [Use], world: World) -> List<Int> {
  sizes_not_reached(uses, (each, expr, name) => has_one_small_answer(each, expr, name, world))
}

// `fixes` says whether a length fixes a size, once the other sizes in its formula are known.
pub fn sizes_not_reached(uses: [Use], fixes: fn(Use, Expr, Size) -> Bool) -> List<Int> {
  var open = [0, 1, 2].filter(name => broadcast_uses(uses, name) is none)
  for _ in names {
    for each in uses {
      :length(expr, may_stretch) = each.part else continue
      if may_stretch and each.lengths[0] == 1 { continue }
      if open.filter(other => expr.has(other)) is [name] and fixes(each, expr, name) {
        open.retain(other => other != name)
      }
    }
  }

  open
}

fn has_one_small_answer(each: Use, expr: Expr, name: Size, world: World) -> Bool {
  // It doesn't count if only a remainder rules the others out, as in `0 * (1 / a)`.
  var trial = copy world, answers = 0, answers_with_fractions = 0
  for size in 0..100 {
    trial.sizes[name] = size
    if each.fits(trial) { answers += 1 }
    (over, under) = expr.fraction(trial)
    if over == under * each.lengths[0] { answers_with_fractions += 1 }
  }

  answers == 1 and answers_with_fractions < 100
}

fn Expr.fraction(self, world: World) -> (Int, Int) {
  :binary(sign, left, right) = self else return (@value(world) else panic("a leaf has a value"), 1)
  (a, b) = left.fraction(world)
  (c, d) = right.fraction(world)
  match sign {
    '+' => (a * d + c * b, b * d)
    '-' => (a * d - c * b, b * d)
    '*' => (a * c, b * d)
    else => (a * d, b * c)
  }
}
