// Checks the shapes of a function's arrays against a signature such as
// `x: [n, k], w: [k, m] -> y: [n, m]`, and works out its sizes and output shapes.

pub module

import ./core/admission { admission_problems }
import ./core/conformance { arguments_fit, elements_fit, output_shape }
import ./core/draft { Draft }
import ./core/explain { Attempt }
import ./core/formula { Bindings, exact_product }
import ./core/meaning
import ./core/parser
import ./core/plan { Plan, Unsolvable }
import ./core/problem
import ./core/ragged { Ragged }
import ./core/signature { Signature }

pub type Whole = formula.Whole

// A compiled signature. No call changes it, so threads can share one.
pub type Contract { signature: Signature, plan: Plan }
  claim @plan.is_for(@signature)

// Why a signature couldn't be compiled.
pub data SignatureError { message: Text }

SignatureError is Shown {
  fn text(self) -> Text { @message }
}

// Compiles a signature. It takes bytes so that text from C++ that isn't UTF-8 is an ordinary error.
export fn compile(text: [u8]) -> Contract fails SignatureError {
  source = text.utf8() else fail SignatureError { message: "the signature isn't valid UTF-8" }
  signature = parser.parse(source) catch error {
    fail SignatureError { message: "line {error.line}, column {error.column}: {error.message}" }
  }

  plan = Plan.new(signature) catch unsolvable {
    fail SignatureError { message: describe_unsolvable(unsolvable, signature) }
  }

  Contract { signature, plan }
}

fn describe_unsolvable(unsolvable: Unsolvable, signature: Signature) -> Text {
  match unsolvable {
    :sizes(sizes) => {
      names = sizes.map(size => signature.size_names[size]).join(", ")
      "can't solve for {names}: each size needs a dimension where it's the only unknown"
    }
    :group(group) => {
      name = signature.group_names[group]
      "can't solve for *{name}: an input has prod({name}), so one needs *{name} without #"
    }
    :ragged(ragged) => {
      name = signature.ragged_names[ragged]
      "can't solve for ~{name}: it has to stand alone, without #, as a dimension of some list"
    }
  }
}

// Returns the names of the sizes, in the order of their first use.
export fn Contract.size_names(self) -> List<Text> { @signature.size_names }

// Returns the names of the groups, without their stars, in the order of their first use.
export fn Contract.group_names(self) -> List<Text> { @signature.group_names }

// Returns the names of the ragged lengths, without `~`, in the order of their first use.
export fn Contract.ragged_names(self) -> List<Text> { @signature.ragged_names }

export fn Contract.input_names(self) -> List<Text> { @signature.inputs.map(input => input.name) }

export fn Contract.output_names(self) -> List<Text> {
  @signature.outputs.map(output => output.name)
}

// Describes how the names are found, with a line such as "d from x axis 2" for each.
export fn Contract.solving_order(self) -> List<Text> {
  var lines = List<Text>()
  for group, name in @signature.group_names {
    lines.push("*{name} from {@plan.place_of_group(group, @signature)}")
  }

  for ragged, name in @signature.ragged_names {
    lines.push("~{name} from {@plan.ragged_source(ragged).place(@signature)}")
  }

  for step in @plan.steps {
    place = @plan.equations[step.equation].place(@signature)
    lines.push("{@signature.size_names[step.size]} from {place}")
  }

  lines
}

// What a caller passes for one input: an array's shape, a size, or a list of shapes.
pub type Argument = signature.Argument

// The lists are in the order of `size_names`, `group_names`, `output_names` and `ragged_names`.
pub data Solution {
  sizes: List<Whole>,
  groups: List<List<Whole>>,
  outputs: List<List<Whole>>,
  ragged: List<List<Whole>>,
}

spec fn Solution.bindings(self) -> Bindings {
  Bindings { sizes: @sizes, groups: @groups, ragged: @ragged.map(lengths => Ragged(lengths)) }
}

// Why a call was refused.
pub type Mismatch = problem.Mismatch
pub type Problem = problem.Problem
pub type Cause = problem.Cause

// Solves for the sizes, given an argument for each input, in the signature's order.
export fn Contract.solve(self, arguments: [Argument]) -> Solution fails Mismatch {
  claim if succeeds {
    meaning.is_solution(result.bindings(), @signature, arguments)
      and meaning.outputs_match(@signature.outputs, result.outputs, result.bindings())
  }

  // A caller can always count an output's elements, and so never allocates too few.
  claim if succeeds {
    every shape in result.outputs { exact_product(shape) <= Int.max_value() }
  }

  // Swapped dimensions never get through: each that's a plain name has that name's one value.
  claim if succeeds {
    every at, input in @signature.inputs {
      every position, axis in input.axes {
        if not axis.may_stretch and axis.formula?.nodes is some([:size(size)]) {
          every item in 0..meaning.length_count(input, position, arguments[at]) {
            meaning.length_at(input, position, arguments[at], item) == result.sizes[size]
          }
        }
      }
    }
  }

  // Lists that share a ragged length can't be out of step, by an item too many or by a single
  // length.
  claim if succeeds {
    every at, input in @signature.inputs {
      every position, axis in input.axes {
        if arguments[at] is :list(items)
            and position > 0
            and not axis.may_stretch
            and axis.formula?.nodes is some([:ragged(name)]) {
          result.ragged[name].size == items.size and every item, length in result.ragged[name] {
            meaning.length_at(input, position, arguments[at], item) == length
          }
        }
      }
    }
  }

  // Nothing is guessed. If other values fit too, they differ only in what's broadcast.
  claim if succeeds {
    every other: Bindings {
      if meaning.is_solution(other, @signature, arguments) {
        other.ragged == result.bindings().ragged
          and every size, value in result.sizes {
            other.sizes.get(size) == value
              or meaning.is_unstretched(size, @signature.inputs, arguments)
          }
          and every group, lengths in result.groups {
            other.groups.get(group) == lengths
              or meaning.is_broadcast_group(@signature.inputs, group)
          }
      }
    }
  }

  // Nor is anything made of an empty list, even under `#`.
  claim if succeeds {
    every size in 0..result.sizes.size { meaning.has_a_length(size, @signature.inputs, arguments) }
      and every group in 0..result.groups.size {
        not meaning.is_group_open(group, @signature.inputs, arguments)
      }
  }

  // A broadcast has no dimension and no length that its arguments don't.
  claim if succeeds {
    meaning.stretches_no_further(result.bindings(), @signature.inputs, arguments)
  }

  // A good call is accepted, however large its lengths are.
  claim every truth: Bindings {
    if meaning.is_meant(truth, @signature, arguments)
        and meaning.is_fixed_one_at_a_time(truth, @signature.inputs, arguments)
        and meaning.outputs_have_shapes(@signature.outputs, truth)
        and not meaning.has_too_many_elements(@signature.outputs, truth) {
      succeeds and result.bindings() == truth
    }
  }

  // Arguments that fit are never said to disagree. They can only leave sizes open, or give an
  // output too many elements.
  claim if fails mismatch {
    every truth: Bindings {
      if meaning.is_meant(truth, @signature, arguments)
          and meaning.outputs_have_shapes(@signature.outputs, truth) {
        every each in mismatch.problems {
          each.cause is :undetermined
            or (each.cause is :overflow
              and meaning.has_too_many_elements(@signature.outputs, truth))
        }
      }
    }
  }

  // A refusal always has something to report.
  claim if fails mismatch { not mismatch.problems.is_empty() }

  problems = admission_problems(@signature.inputs, arguments)
  if not problems.is_empty() { fail Mismatch.of(problems) }

  draft = Draft.new(@signature, @plan, arguments)
  proof draft.is_the_meaning(@signature, arguments)
  attempt = Attempt { signature: @signature, plan: @plan, arguments, draft }
  if not draft.is_complete() or not arguments_fit(@signature.inputs, arguments, draft.bindings) {
    fail Mismatch.of(attempt.input_problems())
  }

  var outputs = List<List<Whole>>()
  for output in @signature.outputs {
    shape = output_shape(output, draft.bindings) else fail Mismatch.of(attempt.output_problems())
    if not elements_fit(shape) { fail Mismatch.of(attempt.output_problems()) }
    outputs.push(shape)
  }

  ragged = draft.bindings.ragged.map(each => copy each.lengths)
  Solution { sizes: draft.bindings.sizes, groups: draft.bindings.groups, outputs, ragged }
}
