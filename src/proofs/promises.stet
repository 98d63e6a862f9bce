// Why a function that's blamed really breaks its promise. The worst callbacks meet any requirement,
// and each of them has some effect that no handler catches.
part of promises

import ../conditions { worst_callbacks_meet }
import ../meaning { own_deed, worst_callbacks }
import ../transfer { block_predicts }

proof fn forbidden_term_is_real(
  program: Program,
  summaries: [Summary],
  function: Size,
  promise: Promise,
  position: Size,
) {
  require invents_nothing(program, summaries)
  require function < summaries.size and position < summaries[function].terms.size
  require not is_allowed(program.effects, promise, summaries[function].terms[position].action)
  claim is_real_breach(program, function, promise, summaries[function].terms[position])

  term = summaries[function].terms[position]
  worst_callbacks_meet(term.requirement)
  deed = match term.action {
    :effect(effect) => own_deed(effect)
    :callback(callback, caught) => Deed { effect: one_not_in(caught), by: callback }
  }

  prove predicts(term, worst_callbacks(), deed)
  prove block_predicts(summaries, function, worst_callbacks(), deed)
  prove not is_promised(program.effects, promise, worst_callbacks(), deed)
}

// A set can't have all of the numbers from 0 to its size.
spec fn one_not_in(set: Set<Size>) -> Size {
  claim not set.has(result)

  numbers = range_list(0, set.size + 1).map(number => Size(number))
  if numbers.first_where(number => not set.has(number)) is some(missing) { return missing }
  proof pigeonhole(numbers, number => number, set.keys())
  0
}
