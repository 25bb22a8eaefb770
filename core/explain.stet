// Says what's wrong with a call that has been refused, and which arguments are to blame. Each
// kind of problem has a file in explain/, and this one puts the inputs' problems in order.

import ./clashes { Clashes, Run }
import ./conformance { axis_fits, elements_fit, group_fits, output_shape }
import ./draft { Draft }
import ./failure { Failure, add_failure, with_items }
import ./formula { Bindings, Fault, Formula, Node, Whole, same_value }
import ./groups { fits_the_found, fixed_source }
import ./inverse { differs_only_at, invert, is_answer }
import ./meaning
import ./plan { Equation, Plan, are_equations_of }
import ./problem { Cause, Problem }
import ./signature { Argument, Output, Signature }

part explain/runs, explain/uneven, explain/lengths, explain/open, explain/outputs, explain/blame
part proofs/explain

// A call whose arguments were admitted, and how far it was solved.
pub data Attempt {
  signature: read Signature,
  plan: read Plan,
  arguments: [Argument],
  draft: read Draft,
}

spec fn Attempt.is_valid(self) -> Bool {
  @plan.is_for(@signature)
    and meaning.are_admitted(@signature.inputs, @arguments)
    and @draft.is_for(@signature, @arguments)
    and @draft.is_true_to(@signature, @arguments)
}

spec fn Attempt.can_fit(self) -> Bool {
  any truth: Bindings { meaning.is_meant(truth, @signature, @arguments) }
}

// Explains why the inputs don't fit, or else which names they leave open.
pub fn Attempt.input_problems(self) -> List<Problem> {
  proved require @is_valid()
  claim if result.is_empty() {
    @draft.is_complete() and meaning.call_matches(@signature.inputs, @arguments, @draft.bindings)
  }

  claim if @can_fit() {
    every each in result { each.cause is :undetermined }
  }

  equations = @plan.equations.sorted_by(equation => (equation.input, equation.axis))
  var problems = @group_problems()
  uneven = @uneven_problems()
  covered_counts = @counts_covered_by(uneven)
  problems.append(uneven)
  problems.append(@length_problems(equations, covered_counts))

  proof is_matched_by_parts(self, equations)
  if problems.is_empty() { @open_names(equations) } else { problems }
}
