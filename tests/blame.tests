// Checks that a problem blames just the arguments that its own explanation needs. A message says
// where the trouble is, and then where each name came from, so this follows those steps through the
// model's signature. Whether those arguments really can't fit is for the model to say.

import shapes { Problem }
import ./model { Call, Part, Use }

// Returns none if the message leaves out a step that it needs, or has one that's spare or false.
pub fn arguments_needed(problem: Problem, call: Call, uses: [Use]) -> List<Size>? {
  message = problem.message
  troubled = troubled_uses(problem, uses)
  var parts = troubled.map(each => each.part), needed = Set.of(troubled.map(each => each.input))
  if message.starts_with("output") { parts.push(:length(call.output, false)) }

  var unseen: List<Size> = [0, 1, 2], step_count = 0
  while unseen.find_where(name => parts.any(part => part.has(name))) is some(at) {
    name = unseen.remove(at)

    // A size that wasn't found came from nowhere.
    (value, place) = origin_of(model.names[name], message) else continue
    source = try uses.first_where(each => each.place == place and each.part.has(name))
    step_count += 1
    parts.push(source.part)
    needed.add(source.input)
    if value == "1" and model.broadcast_uses(uses, name) is some(all) {
      needed.extend(all.map(each => each.input))
    }
  }

  for group, name in model.group_names {
    if not parts.any(part => part.has_product(group)) { continue }
    (_, place) = try origin_of("*{name}", message)
    var sources = uses.filter(each => each.part.is_group(group))
    if sources.first_where(each => each.part == :group(group, false)) is some(fixed) {
      sources = [fixed]
    }

    if place != sources.map(each => each.place).join(" and ") { return none }
    step_count += 1
    needed.extend(sources.map(each => each.input))
  }

  if step_count == message.count(" = ") { needed.keys().sorted() } else { none }
}

// Returns the uses that a problem is about.
fn troubled_uses(problem: Problem, uses: [Use]) -> List<Use> {
  if open_size(problem) is some(name) { return uses.filter(each => each.part.has(name)) }

  uses.filter(each => match each.part {
    :group(_, _) => problem.message.contains("{each.place} has {each.lengths}")
    else => problem.message.starts_with("{each.place} is ")
  })
}

// Returns the size that a problem says is undetermined.
pub fn open_size(problem: Problem) -> Size? {
  if problem.cause is not :undetermined { return none }
  model.names.find_where(name => problem.message.starts_with("{name} isn't determined"))
}

// Reads the value and the place out of a step such as "a = 3 from x0 axis 1".
fn origin_of(name: Str, message: Str) -> (Text, Text)? {
  (value, rest) = (try message.cut_text("{name} = ").1).cut_text(" from ")
  (value, (try rest).cut(',').0.trim_suffix(")"))
}
