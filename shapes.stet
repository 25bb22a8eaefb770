// Checks the shapes of a function's arrays against a signature such as
// `x: [n, k], w: [k, m] -> y: [n, m]`, and works out its sizes and output shapes.

pub module

import ./core/parser
import ./core/plan { Plan }
import ./core/signature { Signature }

// A compiled signature. No call changes it, so threads can share one.
pub type Contract { signature: Signature, plan: Plan }

// Why a signature couldn't be compiled.
pub data SignatureError { message: Text }

SignatureError is Shown {
  fn text(self) -> Text { @message }
}

// Compiles a signature. It takes bytes so that text from C++ that isn't UTF-8 is an ordinary error.
export fn compile(text: [u8]) -> Contract fails SignatureError {
  source = text.utf8() else fail SignatureError { message: "the signature isn't valid UTF-8" }
  signature = parser.parse(source) catch error {
    fail SignatureError { message: "line {error.line}, column {error.column}: {error.message}" }
  }

  plan = Plan.new(signature) catch unsolvable {
    names = unsolvable.sizes.map(size => signature.size_names[size]).join(", ")
    fail SignatureError {
      message: "can't solve for {names}: each size needs a dimension where it's the only unknown",
    }
  }

  Contract { signature, plan }
}

// Returns the names of the sizes, in the order of their first use.
export fn Contract.size_names(self) -> List<Text> { @signature.size_names }

export fn Contract.input_names(self) -> List<Text> { @signature.inputs.map(input => input.name) }

export fn Contract.output_names(self) -> List<Text> {
  @signature.outputs.map(output => output.name)
}

// Describes how the sizes are found, with a line such as "d from x axis 2" for each.
export fn Contract.solving_order(self) -> List<Text> {
  @plan.steps.map(step => {
    place = @plan.equations[step.equation].place(@signature)
    "{@signature.size_names[step.size]} from {place}"
  })
}
