// One population of microbes that lives on one food in a stirred tank. Both stages of the digester
// follow the same two balances, where `flush_rate` is the share of the tank replaced each day:
//
//   d food / dt  = flush_rate * (supply - food) - growth(food) * cells / cell_yield
//   d cells / dt = (growth(food) - flush_rate - decay) * cells
//
// Rates are per day, and concentrations are in grams of chemical oxygen demand (COD) per litre.

// Relative differences below this are put down to rounding.
const tolerance = 1e-9

pub data Stage {
  flush_rate: F64,
  supply: F64,  // The food in what flows in.
  max_growth: F64,
  half_saturation: F64,
  inhibition: F64?,  // Haldane's constant, if too much of the food slows growth.
  decay: F64,
  cell_yield: F64,
}

pub data State { food: F64, cells: F64 }

pub fn State.is_alive(self) -> Bool { @cells > 0.0 }

fn Stage.loss_rate(self) -> F64 { @flush_rate + @decay }

// The term that turns Monod's law into Haldane's.
fn Stage.inhibition_term(self, food: F64) -> F64 {
  if @inhibition is some(inhibition) { food * (food / inhibition) } else { 0.0 }
}

fn Stage.growth(self, food: F64) -> F64 {
  @max_growth * (food / (@half_saturation + food + @inhibition_term(food)))
}

// Returns the food levels at which growth just makes up for losses, lowest first.
fn Stage.break_even_levels(self) -> List<F64> {
  if @max_growth <= @loss_rate() { return [] }

  // The levels are the roots of food² / inhibition - surplus * food + half_saturation.
  surplus = (@max_growth - @loss_rate()) / @loss_rate()
  inhibition = @inhibition else return [@half_saturation / surplus]
  least_surplus = 2.0 * @half_saturation.sqrt() / inhibition.sqrt()

  // Rounding mustn't decide whether there are two roots or none, so a near miss is a double root.
  if (surplus / least_surplus - 1.0).abs() <= tolerance {
    return [@half_saturation.sqrt() * inhibition.sqrt()]
  }

  if surplus < least_surplus { return [] }

  // This form of the quadratic formula keeps the small root's digits.
  half_sum = (surplus + (surplus - least_surplus).sqrt() * (surplus + least_surplus).sqrt()) / 2.0
  [@half_saturation / half_sum, inhibition * half_sum]
}

pub fn Stage.supports_life(self) -> Bool { @break_even_levels().any(food => food < @supply) }

// Returns every steady state: the living ones, largest population first, and then the empty tank.
pub fn Stage.steady_states(self) -> List<State> {
  var states = List<State>()
  for food in @break_even_levels() {
    if food >= @supply { continue }
    cells = @cell_yield * (@supply - food) * (@flush_rate / @loss_rate())
    states.push(State { food, cells })
  }

  states + [State { food: @supply, cells: 0.0 }]
}

// What the microbes make from a litre of feed: the food that they eat, less what becomes cells.
pub fn Stage.product(self, state: State) -> F64 { (@supply - state.food) * (1.0 - @cell_yield) }

// Puts a state back into the two balances. This is false if the arithmetic has overflowed.
pub fn Stage.is_balanced(self, state: State) -> Bool {
  growth = @growth(state.food)
  eaten = growth / @flush_rate * state.cells / @cell_yield
  food_error = (@supply - state.food - eaten).abs()
  cell_error = if state.is_alive() { (growth / @loss_rate() - 1.0).abs() } else { 0.0 }
  food_error.is_finite() and food_error <= tolerance * @supply and cell_error <= tolerance
}

// The derivative of `growth`.
fn Stage.growth_slope(self, food: F64) -> F64 {
  inhibited = @inhibition_term(food)
  divisor = @half_saturation + food + inhibited
  @max_growth * ((@half_saturation - inhibited) / divisor) / divisor
}

// A state is undecided if it's too close to a tipping point to call, or isn't balanced.
pub type Stability = stable | unstable | undecided

// Says whether a small disturbance dies away, by the eigenvalues of the balances' Jacobian.
pub fn Stage.stability(self, state: State) -> Stability {
  claim if result != :undecided { @is_balanced(state) }

  if not @is_balanced(state) { return :undecided }

  // Time is measured against the loss rate, so that one tolerance suits every tank.
  growth = @growth(state.food) / @loss_rate()
  response = @growth_slope(state.food) / @loss_rate() * state.cells / @cell_yield
  food_on_food = -@flush_rate / @loss_rate() - response
  cells_on_cells = growth - 1.0
  coupling = growth * response

  if are_eigenvalues_below(-tolerance, food_on_food, cells_on_cells, coupling) == true {
    :stable
  } else if are_eigenvalues_below(tolerance, food_on_food, cells_on_cells, coupling) == false {
    :unstable
  } else {
    :undecided
  }
}

// The Routh-Hurwitz test, for whether both eigenvalues of a 2 by 2 matrix have real parts below
// `bound`. Its diagonal is `first` and `second`, and its other two entries multiply to `-coupling`.
// Returns none if the arithmetic overflows.
fn are_eigenvalues_below(bound: F64, first: F64, second: F64, coupling: F64) -> Bool? {
  diagonal_sum = (first - bound) + (second - bound)
  determinant = (first - bound) * (second - bound) + coupling
  if not diagonal_sum.is_finite() or not determinant.is_finite() { return none }
  diagonal_sum < 0.0 and determinant > 0.0
}
