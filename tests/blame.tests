// Checks that a problem blames just the arguments that its own explanation needs. A message says
// where the trouble is, and then where each name came from, so this follows those steps through the
// model's signature. Whether those arguments really can't fit is for the model to say.

import shapes { Problem }
import ./model { Call, Part, Use, World }

// Returns none if the message leaves out a step that it needs, or has one that's spare or false.
pub fn arguments_needed(problem: Problem, call: Call, uses: [Use]) -> List<Size>? {
  message = problem.message
  troubled = troubled_uses(problem, uses)
  var parts = troubled.map(each => each.part), needed = Set.of(troubled.map(each => each.input))
  var readings = troubled.flat_map(each => each.readings)
  if message.starts_with("output") {
    parts.push(:length(call.output, false))
    readings.append(call.output.readings())
  }

  var unseen: List<Size> = [0, 1, 2], step_count = 0
  while unseen.find_where(name => parts.any(part => part.has(name))) is some(at) {
    name = unseen.remove(at)

    // A size that wasn't found came from nowhere.
    (value, place) = origin_of(model.names[name], message) else continue
    source = try uses.first_where(each => each.place == place and each.part.has(name))
    step_count += 1
    parts.push(source.part)
    readings.extend(source.readings)
    needed.add(source.input)
    if value == "1" and model.broadcast_uses(uses, name) is some(all) {
      needed.extend(all.map(each => each.input))
    }
  }

  for group, name in model.group_names {
    if not parts.any(part => part.has_product(group)) { continue }
    if model.groups_left_open(uses).has(group) { continue }
    (_, place) = try origin_of("*{name}", message)
    var sources =
      Set.of(uses.filter(each => each.part.is_group(group)).map(each => each.input)).keys()
    var places = sources.map(at => "x{at}")
    if model.fixed_use(uses, group) is some(fixed) {
      (sources, places) = ([fixed.input], [fixed.place])
    }

    if place != places.join(" and ") { return none }
    step_count += 1
    needed.extend(sources)
  }

  for (name, _) in readings { needed.add((try call.ragged_source(name)).0) }
  step_count += message.count(") = ") + message.count("~t = ") + message.count("~u = ")
  if step_count == message.count(" = ") { needed.keys().sorted() } else { none }
}

// Returns the uses that a problem is about.
fn troubled_uses(problem: Problem, uses: [Use]) -> List<Use> {
  if open_size(problem) is some(name) { return uses.filter(each => each.part.has(name)) }

  if open_group(problem) is some(group) { return uses.filter(each => each.part.is_group(group)) }

  var troubled = uses.filter(each => match each.part {
    :group(_, _) => problem.message.contains("{each.place} has {each.lengths}")
    else => problem.message.starts_with("{each.place} is ")
  })

  // Each other item that the problem stands for may disagree with another argument.
  if described_use(problem, uses) is some(first) and first.part is :group(group, _) {
    for each in uses {
      if not is_beside(each, first) or not problem.positions.any(item => each.item == item) {
        continue
      }

      if model.rival_of(each, uses, group) is some(rival) { troubled.push(rival) }
    }
  }

  troubled
}

// Returns the use that a problem's message begins with.
fn described_use(problem: Problem, uses: [Use]) -> Use? {
  uses.first_where(each => {
    problem.message.starts_with("{each.place} is ")
      or (each.part is :group(_, _)
        and problem.message.starts_with("{each.place} has {each.lengths}"))
  })
}

// Whether two uses are of the same part of one input.
fn is_beside(left: Use, right: Use) -> Bool {
  left.input == right.input and left.position == right.position
}

// Whether the problems give just the items that fail where they say, and once for each cause.
pub fn have_right_positions(problems: [Problem], uses: [Use]) -> Bool {
  for problem in problems {
    first = described_use(problem, uses)
    if first is not some(described) or described.item is none {
      if not problem.positions.is_empty() or problem.list is not none { return false }
      continue
    }

    if not is_right_about_items(problem, first else panic("it was found"), problems, uses) {
      return false
    }
  }

  true
}

fn is_right_about_items(problem: Problem, first: Use, problems: [Problem], uses: [Use]) -> Bool {
  alike =
    problems.filter(other => described_use(other, uses) is some(each) and is_beside(each, first))
  failing =
    uses.filter(each => is_beside(each, first) and fails_as_told(each, problem.message, uses))
  count = problem.positions.size
  problem.list == first.input
    and problem.positions.first() == first.item
    and problem.positions == problem.positions.sorted()
    and problem.message.contains("; {count} item")
    and alike.count(other => other.cause == problem.cause) == 1
    and alike.flat_map(other => other.positions).sorted() == failing.filter_map(each => each.item)
}

// Whether a use fails with the values that a message gives, whatever a size is that it doesn't.
fn fails_as_told(each: Use, message: Str, uses: [Use]) -> Bool {
  if each.part is :group(group, _) { return model.rival_of(each, uses, group) is not none }

  var world = World { sizes: [0, 0, 0], groups: [[], []] }, unknown: Size? = none
  for group in 0..2 {
    world.groups[group] = model.fixed_use(uses, group)?.lengths else []
  }

  for size, name in model.names {
    if origin_of(name, message) is some((value, _)) {
      world.sizes[size] = value.to_int() else panic("a size is a number")
    } else if each.part.has(size) {
      unknown = size
    }
  }

  size = unknown else return not each.fits(world)
  if each.part is :length(_, true) and each.lengths == [1] { return false }
  for value in 0..100 {
    world.sizes[size] = value
    if each.fits(world) { return false }
  }

  true
}

// Returns the group that a problem says is undetermined.
pub fn open_group(problem: Problem) -> Size? {
  model.group_names.find_where(name => problem.message.starts_with("*{name} isn't determined"))
}

// Returns the size that a problem says is undetermined.
pub fn open_size(problem: Problem) -> Size? {
  if problem.cause is not :undetermined { return none }
  model.names.find_where(name => problem.message.starts_with("{name} isn't determined"))
}

// Reads the value and the place out of a step such as "a = 3 from x0 axis 1".
fn origin_of(name: Str, message: Str) -> (Text, Text)? {
  (value, rest) = (try message.cut_text("{name} = ").1).cut_text(" from ")
  (value, (try rest).cut(',').0.cut(')').0)
}
