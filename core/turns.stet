// Lets the equations take turns at giving a size, so that a long list that's slow to give one
// doesn't hold up a dimension that has it at once.
//
// A turn is measured in effort and not by a clock, so a call's answer never varies. The amounts
// decide which equation gives a size first, and so what a refusal says and whom it blames.

part of draft

// A unit of effort is roughly a microsecond, so this is about a millisecond.
const effort_per_turn = 1_000

// Direct work is free, so all of such an equation's lengths are tried in one turn. A search's
// shortcuts are within its first 10, however long they take, and each range then adds 1.
fn effort_of(work: Work) -> Int {
  match work {
    :direct => 0
    :roots => 10
    :search(range_count) => 10 + range_count
  }
}

// How many of an equation's lengths have been tried for its size, and the effort that they took
// beyond its earlier turns. So one that overruns a turn sits out the next ones.
data Trial { item_count: Size = 0, effort: Int = 0 }

// How an equation's turn ended.
type Turn =
  | gave_a_size
  // It has lengths left to try.
  | paused
  // It has no size to give, unless another equation gives one first.
  | stuck

// Takes a trial for each of the plan's equations, and goes on from where that stands.
fn Draft.solve_all(
  edit self,
  signature: Signature,
  plan: Plan,
  arguments: [Argument],
  take trials: List<Trial>,
) {
  spec skips_nothing = (old self).has_tried_all(old trials, plan, signature, arguments)

  proved require plan.is_for(signature) and @is_sound(signature, arguments)
  proved require trials.size == plan.equations.size
  claim @is_sound(signature, arguments)
  claim if skips_nothing and not @is_complete() {
    every equation in plan.equations { @is_stuck_at(equation, signature, arguments) }
  }

  for step in plan.steps {
    _ = @take_turn(signature, plan, step.equation, arguments, edit trials[step.equation])
  }

  // A step can fail to give its size, as a 1 that may stretch does, or `a * b = 0` when a is 0.
  // Another equation may give it.
  while not @is_complete() {
    invariant if skips_nothing { @has_tried_all(trials, plan, signature, arguments) }

    var are_all_stuck = true
    for equation in 0..plan.equations.size {
      invariant if skips_nothing and are_all_stuck {
        every done in 0..equation { @is_stuck_at(plan.equations[done], signature, arguments) }
      }

      turn = @take_turn(signature, plan, equation, arguments, edit trials[equation])
      if turn is not :stuck { are_all_stuck = false }
    }

    if are_all_stuck { break }
  }
}

// Tries an equation's next lengths, until one gives its unknown size or the turn is used up.
fn Draft.take_turn(
  edit self,
  signature: Signature,
  plan: Plan,
  index: Size,
  arguments: [Argument],
  edit trial: Trial,
) -> Turn {
  spec skips_nothing = (old self).has_tried(old trial, plan.equations[index], signature, arguments)

  proved require plan.is_for(signature) and @is_sound(signature, arguments)
  proved require index < plan.equations.size
  claim @is_sound(signature, arguments)
  claim if skips_nothing {
    @has_tried(trial, plan.equations[index], signature, arguments)
  }

  claim every size in 0..@sources.size {
    if (old self).has_found(size) { @has_found(size) }
  }

  claim if result is :stuck { @sources == old @sources }
  claim if skips_nothing and result is :stuck {
    @is_stuck_at(plan.equations[index], signature, arguments)
  }

  equation = plan.equations[index]
  size = equation.only_unknown(size => @knows(size)) else return :stuck
  if not @can_use(equation, signature, arguments) { return :stuck }

  trial.effort = max(trial.effort - effort_per_turn, 0)
  for item in trial.item_count..equation.length_count(signature, arguments) {
    invariant @is_sound(signature, arguments)
      and @sources == old @sources
      and @open_groups == old @open_groups
    invariant trial.item_count == item

    // No length that has been passed over could have given the size, so none is tried twice.
    invariant if skips_nothing {
      every done in 0..item { is_no_help(equation, done, size, signature, arguments) }
    }

    if trial.effort >= effort_per_turn { return :paused }
    trial.item_count += 1
    length = equation.length(signature, arguments, item)
    if equation.is_silent_at(length) { continue }

    prove every truth: Bindings {
      if is_solution(truth, signature, arguments) {
        is_answer(truth, equation.formula, size, length, @bindings, item)
      }
    } by {
      answers_the_equation(truth, self, equation, item, size, signature, arguments)
    }

    Inversion { inverse, work } = invert(equation.formula, size, length, edit @bindings, item)
    trial.effort += effort_of(work)
    :exactly(value) = inverse else continue
    @bind(size, value, Source { equation: index, item })
    return :gave_a_size
  }

  :stuck
}
