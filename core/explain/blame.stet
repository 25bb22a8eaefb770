// Follows the names in a problem back to the arguments that they were worked out from.

part of explain

// Makes a problem that blames some inputs, and all those that the formulas' names were worked out
// from. Its message ends by saying where each of those names came from, for one item if it's about
// one.
fn Attempt.problem(
  self,
  cause: Cause,
  message: Str,
  inputs: [Size],
  formulas: [Formula],
  item: Size? = none,
) -> Problem {
  var blamed = Set.of(inputs), origins = List<Text>()
  Names { sizes, groups, ragged } = @names_behind(formulas, item)
  for size in sizes {
    source = @draft.sources[size] else continue
    value = @draft.bindings.sizes[size]
    place = @plan.equations[source.equation].place(@signature, source.item)
    origins.push("{@signature.size_names[size]} = {value} from {place}")
    blamed.add(@plan.equations[source.equation].input)

    // A broadcast is only 1 because all of its lengths are.
    if @plan.is_broadcast[size] and value == 1 {
      for equation in @plan.equations {
        if equation.sizes.has(size) { blamed.add(equation.input) }
      }
    }
  }

  for group in groups {
    if @draft.open_groups.has(group) { continue }
    found = "*{@signature.group_names[group]} = {@draft.bindings.groups[group]}"
    if @fixed_source(group) is some(source) {
      origins.push("{found} from {@signature.inputs[source].name_of_item(0)}")
      blamed.add(source)
    } else {
      origins.push("{found} from {@signature.names_of(@plan.group_uses[group])}")
      blamed.extend(@plan.group_uses[group])
    }
  }

  for each in ragged {
    source = @plan.ragged_source(each.name)
    origins.push("{each.text} from {source.place(@signature, each.item)}")
    blamed.add(source.input)
  }

  Problem {
    cause,
    arguments: blamed.keys().sorted(),
    message: if origins.is_empty() { message } else { "{message} ({origins.join(", ")})" },
  }
}

data Names { sizes: Set<Size> = Set(), groups: Set<Size> = Set(), ragged: Set<RaggedUse> = Set() }

// What a formula took from a ragged length, such as "sum(t) = 14", or "~t = 5" for one item.
data RaggedUse { name: Size, text: Text, item: Size? = none }

// Returns the names in the formulas, and then in those that gave the sizes, and so on.
fn Attempt.names_behind(self, formulas: [Formula], item: Size?) -> Names {
  var names = Names {}, queue = Deque<(Formula, Size?)>()
  for formula in formulas { queue.push_back((formula, item)) }
  while queue.pop_front() is some((formula, its_item)) {
    names.groups.extend(formula.groups())
    names.ragged.extend(formula.nodes.filter_map(node => @ragged_use(node, its_item)))
    for size in formula.sizes() {
      if names.sizes.add(size) and @draft.sources[size] is some(source) {
        queue.push_back((@plan.equations[source.equation].formula, source.item))
      }
    }
  }

  names
}

fn Attempt.ragged_use(self, node: Node, item: Size?) -> RaggedUse? {
  :ragged(name) | :sum(name) | :max(name) = node else return none
  (written, ragged) = (@signature.ragged_names[name], @draft.bindings.ragged[name])
  match node {
    :sum(_) if ragged.sum is some(sum) => RaggedUse { name, text: "sum({written}) = {sum}" }
    :sum(_) => RaggedUse { name, text: "sum({written})" }
    :max(_) => RaggedUse { name, text: "max({written}) = {ragged.max}" }
    _ if item is some(at) => RaggedUse { name, text: "~{written} = {ragged.lengths[at]}", item }
    else => RaggedUse { name, text: "~{written}" }
  }
}
