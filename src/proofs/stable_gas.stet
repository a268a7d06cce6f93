// Why `find_stable_gas` stops at the same solution as a search of the whole list would.
part of digester

spec fn solution_of(plan: Plan, conditions: Conditions, acid: State, methane: State) -> Solution {
  first = acid_stage(plan, conditions)
  second = methane_stage(plan, conditions, acid)
  Solution {
    acid_formers: acid,
    methane_formers: methane,
    stability: joint_stability(first.stability(acid), second.stability(methane)),
    methane_m3_per_day: methane_m3_per_day(plan, conditions, second.product(methane)),
  }
}

spec fn solutions_with(plan: Plan, conditions: Conditions, acid: State) -> [Solution] {
  methane_stage(plan, conditions, acid)
    .steady_states()
    .map(methane => solution_of(plan, conditions, acid, methane))
}

spec fn first_gas(solutions: [Solution]) -> F64? {
  (try solutions.first_where(each => can_be_relied_on(each))).methane_m3_per_day
}

spec fn gas_of_pair(plan: Plan, conditions: Conditions, acid: State, methane: State?) -> F64? {
  solution = solution_of(plan, conditions, acid, try methane)
  if can_be_relied_on(solution) { solution.methane_m3_per_day } else { none }
}

spec fn gas_with(plan: Plan, conditions: Conditions, possible_acid: State?) -> F64? {
  acid = try possible_acid
  states = methane_stage(plan, conditions, acid).possible_states()
  gas_of_pair(plan, conditions, acid, states[0])
    else gas_of_pair(plan, conditions, acid, states[1])
    else gas_of_pair(plan, conditions, acid, states[2])
}

proof fn first_gas_of_both(front: [Solution], back: [Solution]) {
  claim identical(first_gas(front + back), first_gas(front) else first_gas(back))
}

spec fn solutions_if(plan: Plan, conditions: Conditions, acid: State?) -> [Solution] {
  if acid is some(state) { solutions_with(plan, conditions, state) } else { [] }
}

spec fn pair_if(plan: Plan, conditions: Conditions, acid: State, methane: State?) -> [Solution] {
  claim identical(first_gas(result), gas_of_pair(plan, conditions, acid, methane))

  if methane is some(state) { [solution_of(plan, conditions, acid, state)] } else { [] }
}

proof fn first_gas_with(plan: Plan, conditions: Conditions, possible_acid: State?) {
  claim identical(
    first_gas(solutions_if(plan, conditions, possible_acid)),
    gas_with(plan, conditions, possible_acid),
  )

  if possible_acid is some(acid) {
    spec states = methane_stage(plan, conditions, acid).possible_states()
    spec fullest = pair_if(plan, conditions, acid, states[0])
    spec thinner = pair_if(plan, conditions, acid, states[1])
    spec empty = pair_if(plan, conditions, acid, states[2])
    first_gas_of_both(fullest, thinner)
    first_gas_of_both(fullest + thinner, empty)
  }
}

proof fn first_reliable_solution(plan: Plan, conditions: Conditions) {
  spec states = acid_stage(plan, conditions).possible_states()
  claim identical(
    first_gas(find_solutions(plan, conditions)),
    gas_with(plan, conditions, states[0])
      else gas_with(plan, conditions, states[1])
      else gas_with(plan, conditions, states[2]),
  )

  spec fullest = solutions_if(plan, conditions, states[0])
  spec thinner = solutions_if(plan, conditions, states[1])
  spec empty = solutions_if(plan, conditions, states[2])
  prove identical(find_solutions(plan, conditions), fullest + thinner + empty)
  first_gas_with(plan, conditions, states[0])
  first_gas_with(plan, conditions, states[1])  // Likewise for the thinner population,
  first_gas_with(plan, conditions, states[2])  // and for the empty tank.

  // The first in the whole list is the first in the earliest part that has one.
  first_gas_of_both(fullest, thinner)
  first_gas_of_both(fullest + thinner, empty)
}
