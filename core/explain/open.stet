// Explains the sizes and groups that the inputs don't determine.

part of explain

fn Attempt.open_names(self, equations: [Equation]) -> List<Problem> {
  proved require @is_valid()
  claim result.is_empty() == @draft.is_complete()
  claim every each in result { each.cause is :undetermined }

  var open = @draft.open_groups.map(group => @open_group_problem(group))
  for size, name in @signature.size_names {
    if @draft.knows(size) { continue }
    uses = equations.filter(equation => equation.sizes.has(size))
    var places = uses.map(equation => {
      if equation.length_count(@signature, @arguments) > 0 {
        equation.place(@signature)
      } else {
        @describe_input(equation.input)
      }
    })

    places.dedup()
    open.push(
      @problem(
        :undetermined,
        "{name} isn't determined by {places.join(" or ")}",
        inputs: uses.map(equation => equation.input),
        formulas: uses.map(equation => equation.formula),
      )
    )
  }

  open
}

fn Attempt.open_group_problem(self, group: Size) -> Problem {
  uses = @plan.group_uses[group]
  places = uses.map(at => @describe_input(at)).join(" or ")
  message = "*{@signature.group_names[group]} isn't determined by {places}"
  Problem { cause: :undetermined, arguments: uses, message }
}

fn Attempt.describe_input(self, at: Size) -> Text {
  name = @signature.inputs[at].name
  if @arguments[at].item_count() == 0 { "the empty list {name}" } else { name }
}
