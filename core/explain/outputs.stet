// Explains the outputs that have no shape, or too many elements.

part of explain

// Explains which of the outputs' dimensions have no length, and which outputs have too many
// elements. Every size has to be known.
pub fn Attempt.output_problems(self) -> List<Problem> {
  spec have_shapes = meaning.outputs_have_shapes(@signature.outputs, @draft.bindings)

  claim result.is_empty()
    == (have_shapes and not meaning.has_too_many_elements(@signature.outputs, @draft.bindings))
  claim if have_shapes {
    every each in result { each.cause is :overflow }
  }

  var problems = List<Problem>()
  for output in @signature.outputs {
    if output_shape(output, @draft.bindings) is some(shape) {
      if not elements_fit(shape) { problems.push(@too_many_elements_problem(output, shape)) }
      continue
    }

    var axis = 0
    for part in output.parts {
      match part {
        :group(group) => axis += @draft.bindings.groups[group].size
        :length(formula) => {
          if @complaint_about_output(formula) is some((cause, complaint)) {
            message = "output {output.name} axis {axis} {complaint}"
            problems.push(@problem(cause, message, inputs: [], formulas: [formula]))
          }

          axis += 1
        }
      }
    }
  }

  problems
}

// An empty group is blamed too, since one with a 0 would have left the output no elements.
fn Attempt.too_many_elements_problem(self, output: Output, shape: [Whole]) -> Problem {
  factors = output.parts.map(part => match part {
    :length(formula) => formula
    :group(group) => Formula {
      nodes: [:product(group)],
      text: "prod({@signature.group_names[group]})",
    }
  })

  message = "output {output.name} is {shape}, whose number of elements overflows 64 bits"
  @problem(:overflow, message, inputs: [], formulas: factors)
}

fn Attempt.complaint_about_output(self, formula: Formula) -> (Cause, Text)? {
  value = formula.evaluate(@draft.bindings, item: 0) catch fault {
    return describe_fault(formula, fault)
  }

  if value >= 0 { return none }
  (:negative, "must be {with_value(formula, value)}")
}
