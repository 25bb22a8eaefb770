// A slow, plain model of what a signature means, written from README.md. It shares no code with the
// library, and finds sizes by trying them all. It has three sizes, two groups and two ragged
// lengths. It takes each item of a list as an input of its own.

pub const names: [Str; 3] = ["a", "b", "c"]
pub const group_names: [Str; 2] = ["g", "h"]
pub const ragged_names: [Str; 2] = ["t", "u"]

pub type Expr =
  | number(Int)
  | name(Size)
  | product(Size)
  | ragged(Size, Reading)
  // The sign is one of `+ - * /`, or else `⌊` or `⌈` for a division that's rounded down or up.
  | binary(Char, Expr, Expr)

// What a formula takes from a ragged length.
pub type Reading = own | sum | max

// The Bools say whether the part may stretch.
pub type Part = length(Expr, Bool) | any_length | group(Size, Bool) | dots

// An input that's a size has one part, which is its name.
pub data Input {
  parts: List<Part>,
  lengths: List<Int>,
  is_size: Bool = false,
  // A list has a count, and items in place of `lengths`.
  count: Part? = none,
  items: List<List<Int>> = [],
}

// A signature with one output, which has the inputs' groups and then `output`, and a call of it.
pub data Call { inputs: List<Input>, output: Expr }

// A value for every name.
pub data World { sizes: [Int; 3], groups: [List<Int>; 2] }

// Writes only the parentheses that are needed.
pub fn Expr.text(self) -> Text {
  match self {
    :number(number) => "{number}"
    :name(name) => names[name]
    :product(group) => "prod({group_names[group]})"
    :ragged(name, :own) => "~{ragged_names[name]}"
    :ragged(name, reading) => "{reading}({ragged_names[name]})"
    :binary('⌊', left, right) => "floor({Expr.binary('/', left, right).text()})"
    :binary('⌈', left, right) => "ceil({Expr.binary('/', left, right).text()})"
    :binary(sign, left, right) =>
      "{left.text_within(@tightness())} {sign} {right.text_within(@tightness() + 1)}"
  }
}

fn Expr.text_within(self, tightness: Int) -> Text {
  if @tightness() < tightness { "({@text()})" } else { @text() }
}

fn Expr.tightness(self) -> Int {
  match self {
    :binary('+' | '-', _, _) => 1
    :binary('*' | '/', _, _) => 2
    else => 3
  }
}

pub fn Expr.has(self, name: Size) -> Bool {
  match self {
    :name(other) => other == name
    :binary(_, left, right) => left.has(name) or right.has(name)
    :number(_) | :product(_) | :ragged(_, _) => false
  }
}

// Whether the name is in a division that's rounded.
pub fn Expr.rounds(self, name: Size) -> Bool {
  :binary(sign, left, right) = self else return false
  if sign is '⌊' | '⌈' { @has(name) } else { left.rounds(name) or right.rounds(name) }
}

fn Expr.has_product(self, group: Size) -> Bool {
  match self {
    :product(other) => other == group
    :binary(_, left, right) => left.has_product(group) or right.has_product(group)
    :number(_) | :name(_) | :ragged(_, _) => false
  }
}

pub fn Expr.readings(self) -> List<(Size, Reading)> {
  match self {
    :ragged(name, reading) => [(name, reading)]
    :binary(_, left, right) => left.readings() + right.readings()
    :number(_) | :name(_) | :product(_) => []
  }
}

// Puts numbers in place of the ragged lengths. Returns none if one has no number for the item.
pub fn Expr.for_item(self, item: Size, ragged: [List<Int>]) -> Expr? {
  match self {
    :ragged(name, :own) => :number(try ragged[name].get(item))
    :ragged(name, :sum) => :number(ragged[name].sum())
    :ragged(name, :max) => :number(ragged[name].max() else 0)
    :binary(sign, left, right) =>
      :binary(sign, try left.for_item(item, ragged), try right.for_item(item, ragged))
    :number(_) | :name(_) | :product(_) => self
  }
}

pub fn Expr.value(self, world: World) -> Int? {
  @work_out(world) catch _ { return none }
}

pub type Fault = uneven_division | division_by_zero | overflow

pub fn Expr.work_out(self, world: World) -> Int fails Fault {
  match self {
    :number(number) => number
    :name(name) => world.sizes[name]
    :product(group) => product_of(world.groups[group])
    :ragged(_, _) => panic("a number has been put in its place")
    :binary(sign, left, right) => operate(sign, left.work_out(world), right.work_out(world))
  }
}

// Any 0 comes first, so that a product only overflows if its value does.
fn product_of(lengths: [Int]) -> Int fails Fault {
  var product = 1
  for length in lengths.sorted() { product = operate('*', product, length) }
  product
}

fn operate(sign: Char, x: i128, y: i128) -> Int fails Fault {
  exact = match sign {
    '+' => x + y
    '-' => x - y
    '*' => x * y
    else => {
      if y == 0 { fail :division_by_zero }
      if x % y != 0 and sign == '/' { fail :uneven_division }

      // Stet's `/` rounds toward 0.
      is_negative = (x < 0) != (y < 0)
      match sign {
        '⌊' if x % y != 0 and is_negative => x / y - 1
        '⌈' if x % y != 0 and not is_negative => x / y + 1
        else => x / y
      }
    }
  }

  Int.of(exact) else fail :overflow
}

pub fn Part.is_group(self, group: Size) -> Bool { self is :group(other, _) and other == group }

pub fn Part.has_product(self, group: Size) -> Bool {
  self is :length(expr, _) and expr.has_product(group)
}

pub fn Part.has(self, name: Size) -> Bool { self is :length(expr, _) and expr.has(name) }

pub fn Part.readings(self) -> List<(Size, Reading)> {
  if self is :length(expr, _) { expr.readings() } else { [] }
}

fn Part.is_variadic(self) -> Bool { self is :group(_, _) | :dots }

fn Part.text(self) -> Text {
  match self {
    :length(expr, may_stretch) => if may_stretch { "#{expr.text()}" } else { expr.text() }
    :any_length => "_"
    :group(group, may_stretch) => "{if may_stretch { "#" } else { "" }}*{group_names[group]}"
    :dots => "..."
  }
}

pub fn Call.signature(self) -> Text {
  var inputs = List<Text>()
  for at, input in @inputs {
    parts = input.parts.map(part => part.text()).join(", ")
    count = if input.count is some(part) { "{part.text()} of " } else { "" }
    inputs.push(if input.is_size { parts } else { "x{at}: {count}[{parts}]" })
  }

  groups = @groups().map(group => "*{group_names[group]}, ").join("")
  "{inputs.join(", ")} -> y: [{groups}{@output.text()}]"
}

fn Call.groups(self) -> List<Int> {
  [0, 1].filter(group => @inputs.any(input => input.parts.any(part => part.is_group(group))))
}

// Returns none if a length is missing or negative, or if there are too many elements.
pub fn Call.output_shape(self, world: World) -> List<Int>? {
  length = try @plain_output().value(world)
  if length < 0 { return none }
  shape = @groups().flat_map(group => world.groups[group]) + [length]
  _ = product_of(shape) catch _ { return none }
  shape
}

pub fn Call.plain_output(self) -> Expr {
  @output.for_item(0, @ragged()) else panic("an output has no item's own length")
}

// One part of an input, with the lengths that the call has for it. Messages call it by its `place`.
pub data Use {
  input: Size,
  part: Part,
  lengths: List<Int>,
  place: Text,
  // Which of the input's parts it is, unless it's a count.
  position: Size? = none,
  item: Size? = none,
  // An empty list still has its parts, but they have no lengths.
  is_absent: Bool = false,
  // The part has numbers in place of these.
  readings: List<(Size, Reading)> = [],
}

fn Input.place_of(self, name: Str, position: Size) -> Text {
  if @is_size { return "argument {@parts[position].text()}" }
  if @parts[position].is_variadic() { return name }
  is_from_end = @parts[..position].any(part => part.is_variadic())
  "{name} axis {if is_from_end { position - @parts.size } else { position }}"
}

// Returns none if the shape has the wrong rank.
fn Call.uses_in(self, at: Size, lengths: [Int], item: Size?) -> List<Use>? {
  input = @inputs[at]
  name = if item is some(index) { "x{at} item {index}" } else { "x{at}" }
  var uses = List<Use>(), start = 0
  for position, part in input.parts {
    count = if part.is_variadic() { lengths.size - input.parts.size + 1 } else { 1 }
    if count < 0 or start + count > lengths.size { return none }
    place = input.place_of(name, position)
    uses.push(Use {
      input: at,
      part,
      lengths: lengths[start..start + count],
      place,
      position,
      item,
    })

    start += count
  }

  if start == lengths.size { uses } else { none }
}

// These still have their ragged lengths as they're written.
fn Call.written_uses(self) -> List<Use> {
  var uses = List<Use>()
  for at, input in @inputs {
    count = input.count else {
      uses.append(@uses_in(at, input.lengths, none) else panic("each input has the right rank"))
      continue
    }

    uses.push(Use { input: at, part: count, lengths: [input.items.size], place: "x{at} count" })
    for item, lengths in input.items {
      uses.append(@uses_in(at, lengths, item) else panic("each item has the right rank"))
    }

    if not input.items.is_empty() { continue }
    for part in input.parts {
      uses.push(Use {
        input: at,
        part,
        lengths: [],
        place: "the empty list x{at}",
        is_absent: true,
      })
    }
  }

  uses
}

// Returns the input and the part where a ragged length first stands alone.
pub fn Call.ragged_source(self, name: Size) -> (Size, Size)? {
  for at, input in @inputs {
    if input.parts.find(:length(:ragged(name, :own), false)) is some(position) {
      return (at, position)
    }
  }

  none
}

// Returns each ragged length's numbers, as that place has them.
pub fn Call.ragged(self) -> List<List<Int>> {
  List.filled_by(2, name => {
    (at, position) = @ragged_source(name) else return []
    @written_uses()
      .filter(each => each.input == at and each.position == position)
      .map(each => each.lengths[0])
  })
}

// Returns the lists that share a ragged length.
pub fn Call.tied_by(self, name: Size) -> List<Size> {
  @everyone().filter(at => @inputs[at].parts.any(part => part.readings().has((name, :own))))
}

pub fn Call.is_uneven(self, lists: [Size]) -> Bool {
  Set.of(lists.map(at => @inputs[at].items.size)).size > 1
}

pub fn Call.has_uneven_lists(self) -> Bool { [0, 1].any(name => @is_uneven(@tied_by(name))) }

pub fn Call.everyone(self) -> List<Size> { List.filled_by(@inputs.size, at => Size(at)) }

// A ragged length isn't compared with a list that has another count.
pub fn Call.all_uses(self) -> List<Use> {
  ragged = @ragged()
  @written_uses().map(each => {
    :length(expr, may_stretch) = each.part else return each
    (readings, count) = (expr.readings(), @inputs[each.input].items.size)
    part: Part = if readings.any(
      ((name, reading)) => reading is :own and ragged[name].size != count
    ) {
      :any_length
    } else {
      :length(expr.for_item(each.item else 0, ragged) else expr, may_stretch)
    }

    Use { ..each, part, readings }
  })
}

pub fn Use.fits(self, world: World) -> Bool {
  if @is_absent { return true }

  match @part {
    :any_length | :dots => true
    :length(expr, may_stretch) => expr.value(world) is some(value)
      and value >= 0
      and (@lengths[0] == value or (may_stretch and @lengths[0] == 1))
    :group(group, false) => @lengths == world.groups[group]
    :group(group, true) => {
      if @lengths.size > world.groups[group].size { return false }
      for back in 0..@lengths.size {
        length = from_end(@lengths, back)
        if length != 1 and length != from_end(world.groups[group], back) { return false }
      }

      true
    }
  }
}

fn from_end(lengths: [Int], back: Int) -> Int? { lengths.get(lengths.size - 1 - back) }

// Returns the uses of a size, if they're all a plain `#name`.
pub fn broadcast_uses(uses: [Use], name: Size) -> List<Use>? {
  found = uses.filter(each => each.part.has(name))
  if found.all(each => each.part == :length(:name(name), true)) { found } else { none }
}

// Whether the inputs only have the group as `#*g`.
pub fn is_group_broadcast(uses: [Use], group: Size) -> Bool {
  not uses.any(each => each.part == :group(group, false) or each.part.has_product(group))
}

fn are_all_absent(uses: [Use]) -> Bool { not uses.is_empty() and uses.all(each => each.is_absent) }

// Returns the first use that has a group's lengths without `#`.
pub fn fixed_use(uses: [Use], group: Size) -> Use? {
  uses.first_where(each => each.part == :group(group, false) and not each.is_absent)
}

// Returns the use that one of a group's disagrees with. In a broadcast, the first length other than
// 1 at each place is taken to be right, and a use that's wrong is set against the first it clashes
// with.
pub fn rival_of(each: Use, uses: [Use], group: Size) -> Use? {
  if fixed_use(uses, group) is some(fixed) {
    world = World { sizes: [0, 0, 0], groups: [fixed.lengths, fixed.lengths] }
    return if each.fits(world) { none } else { fixed }
  }

  others = uses.filter(other => other.part.is_group(group))
  var rivals = List<Size>(), is_wrong = false
  for back in 0..each.lengths.size {
    length = from_end(each.lengths, back)
    if length == 1 { continue }
    lengths = others.map(other => from_end(other.lengths, back) else 1)
    if lengths.first_where(other => other != 1) != length { is_wrong = true }
    if lengths.find_where(other => other != 1 and other != length) is some(at) { rivals.push(at) }
  }

  if is_wrong { others[try rivals.min()] } else { none }
}

// Whether no broadcast is any larger than its uses make it. One that an input outside `chosen` has
// a say in may be anything.
pub fn stretches_no_further(uses: [Use], chosen: [Size], world: World) -> Bool {
  for name, size in world.sizes {
    found = broadcast_uses(uses, name) else continue
    if found.all(each => each.is_absent) or not found.all(each => chosen.has(each.input)) {
      continue
    }

    if size != 1 and not found.any(each => each.lengths == [size]) { return false }
  }

  for group, lengths in world.groups {
    if not is_group_broadcast(uses, group) { continue }
    found = uses.filter(each => each.part.is_group(group))
    if are_all_absent(found) or not found.all(each => chosen.has(each.input)) { continue }
    for back in 0..lengths.size {
      length = from_end(lengths, back)
      if not found.any(each => from_end(each.lengths, back) == length) { return false }
    }
  }

  true
}

// Returns every small world in which the chosen inputs fit. The other inputs may be anything. A
// name is left at 0, or empty, if neither the chosen inputs nor `output` have it. If just their
// empty lists do, two values are enough to show that it's open.
pub fn worlds_that_fit(uses: [Use], chosen: [Size], output: Expr = :number(0)) -> List<World> {
  checked = uses.filter(each => chosen.has(each.input) and not each.is_absent)
  parts = checked.map(each => each.part) + [:length(output, false)]
  var limits = List.filled_by(3, name => if parts.any(part => part.has(name)) { 7 } else { 1 })
  var choices = List.filled_by(2, group => groups_to_try(group, parts, checked))
  for each in uses.filter(each => chosen.has(each.input) and each.is_absent) {
    for name in 0..3 {
      if each.part.has(name) { limits[name] = max(limits[name], 2) }
    }

    if each.part is :group(group, _)
        and not parts.any(part => part.is_group(group) or part.has_product(group)) {
      choices[group] = [[], [2]]
    }
  }

  var worlds = List<World>()
  for g in choices[0] {
    for h in choices[1] {
      var world = World { sizes: [0, 0, 0], groups: [g, h] }
      for code in 0..limits[0] * limits[1] * limits[2] {
        world.sizes = [code % limits[0], code / limits[0] % limits[1], code / limits[0] / limits[1]]
        if checked.all(each => each.fits(world)) and stretches_no_further(uses, chosen, world) {
          worlds.push(world)
        }
      }
    }
  }

  worlds
}

// Returns the small values of a group that fit wherever the checked uses have the group itself.
fn groups_to_try(group: Size, parts: [Part], checked: [Use]) -> List<List<Int>> {
  var values: List<List<Int>> = [[]]
  if not parts.any(part => part.is_group(group) or part.has_product(group)) { return values }
  for x in 0..5 {
    values.push([x])
    for y in 0..5 { values.push([x, y]) }
  }

  values.filter(value => {
    world = World { sizes: [0, 0, 0], groups: [value, value] }
    checked.all(each => not each.part.is_group(group) or each.fits(world))
  })
}

// Whether an input has the product of a group that none fixes, which stops a signature from
// compiling. If a group fits and may stretch everywhere, it still fits with a 1 in front of it.
pub fn has_unsolvable_group(uses: [Use]) -> Bool {
  [0, 1].any(group => {
    not is_group_broadcast(uses, group) and not uses.any(each => each.part == :group(group, false))
  })
}

// Whether the sizes can be found one at a time, each from one length, given a world that fits.
pub fn is_fixed_one_at_a_time(uses: [Use], world: World) -> Bool {
  not has_unsolvable_group(uses)
    and groups_left_open(uses).is_empty()
    and sizes_left_open(uses, world).is_empty()
}

// Returns the groups that only empty lists could have fixed.
pub fn groups_left_open(uses: [Use]) -> List<Int> {
  [0, 1].filter(group => {
    may_stretch = is_group_broadcast(uses, group)
    are_all_absent(uses.filter(each => each.part == :group(group, may_stretch)))
  })
}

// Returns the sizes that can't be found that way.
pub fn sizes_left_open(uses: [Use], world: World) -> List<Int> {
  sizes_not_reached(uses, (each, expr, name) => has_one_small_answer(each, expr, name, world))
}

// `fixes` says whether a length fixes a size, once the other sizes in its formula are known.
pub fn sizes_not_reached(uses: [Use], fixes: fn(Use, Expr, Size) -> Bool) -> List<Int> {
  var open =
    [0, 1, 2].filter(name => broadcast_uses(uses, name) is not some(found) or are_all_absent(found))
  open_groups = groups_left_open(uses)
  for _ in names {
    for each in uses {
      :length(expr, may_stretch) = each.part else continue
      if each.is_absent or (may_stretch and each.lengths[0] == 1) { continue }
      if open_groups.any(group => expr.has_product(group)) { continue }
      if open.filter(other => expr.has(other)) is [name] and fixes(each, expr, name) {
        open.retain(other => other != name)
      }
    }
  }

  open
}

fn has_one_small_answer(each: Use, expr: Expr, name: Size, world: World) -> Bool {
  // It doesn't count if only a remainder rules the others out, as in `0 * (1 / a)`.
  var trial = copy world, answers = 0, answers_with_fractions = 0
  for size in 0..100 {
    trial.sizes[name] = size
    if each.fits(trial) { answers += 1 }
    if expr.rounds(name) { continue }
    (over, under) = expr.fraction(trial)
    if over == under * each.lengths[0] { answers_with_fractions += 1 }
  }

  answers == 1 and answers_with_fractions < 100
}

fn Expr.fraction(self, world: World) -> (Int, Int) {
  if self is :binary('⌊' | '⌈', _, _) { return (@value(world) else panic("the formula fits"), 1) }
  :binary(sign, left, right) = self else return (@value(world) else panic("a leaf has a value"), 1)
  (a, b) = left.fraction(world)
  (c, d) = right.fraction(world)
  match sign {
    '+' => (a * d + c * b, b * d)
    '-' => (a * d - c * b, b * d)
    '*' => (a * c, b * d)
    else => (a * d, b * c)
  }
}
