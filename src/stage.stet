// One population of microbes that lives on one food in a stirred tank. Both stages of the digester
// follow the same two balances, where `flush_rate` is the share of the tank replaced each day:
//
//   d food / dt  = flush_rate * (supply - food) - growth(food) * cells / cell_yield
//   d cells / dt = (growth(food) - flush_rate - decay) * cells
//
// Rates are per day, and concentrations are in grams of chemical oxygen demand (COD) per litre.
import ./plan { CellYield, NonNegative, Positive }

part proofs/stage

// Relative differences below this are put down to rounding.
const tolerance = 1e-9

pub data Stage {
  flush_rate: F64,
  supply: F64,  // The food in what flows in.
  max_growth: F64,
  half_saturation: Positive,
  inhibition: Positive?,  // Haldane's constant, if too much of the food slows growth.
  decay: NonNegative,
  cell_yield: CellYield,
}

pub data State { food: F64, cells: F64 }

pub fn State.is_alive(self) -> Bool { @cells > 0.0 }

fn Stage.loss_rate(self) -> F64 { @flush_rate + @decay }

// The term that turns Monod's law into Haldane's.
fn Stage.inhibition_term(self, food: F64) -> F64 {
  if @inhibition is some(inhibition) { food * (food / inhibition) } else { 0.0 }
}

fn Stage.growth(self, food: F64) -> F64 {
  @max_growth * (food / (@half_saturation + food + @inhibition_term(food)))
}

// How far growth exceeds the losses, as a share of them.
fn Stage.spare_growth(self, food: F64) -> F64 { @growth(food) / @loss_rate() - 1.0 }

// The food level at which growth is fastest. Without inhibition, more is always better.
fn Stage.peak_food(self) -> F64? { @half_saturation.sqrt() * (try @inhibition).sqrt() }

// Returns the food levels at which growth just makes up for losses, lowest first.
inline fn Stage.break_even_levels(self) -> [F64?; 2] {
  // Rounding mustn't decide whether there are two levels or none, so a near miss counts as one.
  if @peak_food() is some(peak) and @spare_growth(peak).abs() <= tolerance { return [peak, none] }
  if @max_growth <= @loss_rate() { return [none, none] }

  // The levels are the roots of food² / inhibition - surplus * food + half_saturation.
  surplus = (@max_growth - @loss_rate()) / @loss_rate()
  inhibition = @inhibition else return [@half_saturation / surplus, none]
  least_surplus = 2.0 * @half_saturation.sqrt() / inhibition.sqrt()
  if surplus < least_surplus { return [none, none] }

  // This form of the quadratic formula keeps the small root's digits.
  half_sum = (surplus + (surplus - least_surplus).sqrt() * (surplus + least_surplus).sqrt()) / 2.0
  [@half_saturation / half_sum, inhibition * half_sum]
}

// The food level at which growth is fastest, among those that the supply allows.
fn Stage.best_food(self) -> F64 {
  if @peak_food() is some(peak) and peak < @supply { peak } else { @supply }
}

// Growth can beat the losses by more than rounding.
pub fn Stage.supports_life(self) -> Bool { @spare_growth(@best_food()) > tolerance }

// Growth can match the losses, or comes too close to call.
pub fn Stage.may_support_life(self) -> Bool {
  @break_even_levels().any(level => level is some(food) and food < @supply)
    or @spare_growth(@best_food()).abs() <= tolerance
}

fn Stage.living_state(self, level: F64?) -> State? {
  food = try level
  if food >= @supply { return none }
  State { food, cells: @cell_yield * (@supply - food) * (@flush_rate / @loss_rate()) }
}

// This is `steady_states` without the cost of a list. A state that doesn't exist is none.
pub inline fn Stage.possible_states(self) -> [State?; 3] {
  [low, high] = @break_even_levels()
  [@living_state(low), @living_state(high), State { food: @supply, cells: 0.0 }]
}

spec fn listed(state: State?) -> [State] {
  if state is some(found) { [found] } else { [] }
}

// Returns every steady state: the living ones, largest population first, and then the empty tank.
pub fn Stage.steady_states(self) -> List<State> {
  claim result.last() is some(empty) and identical(empty.food, @supply) and empty.cells == 0.0
  claim every state in result { not (state.food > @supply) }

  spec possible = @possible_states()
  claim identical(result, listed(possible[0]) + listed(possible[1]) + listed(possible[2]))

  @possible_states().filter_map(state => state)
}

// What the microbes make from a litre of feed: the food that they eat, less what becomes cells.
pub fn Stage.product(self, state: State) -> F64 {
  // They can't make more than they're fed.
  claim if 0.0 <= state.food <= @supply and @supply.is_finite() { 0.0 <= result <= @supply }

  prove 0.0 <= 1.0 - @cell_yield <= 1.0
  prove if 0.0 <= state.food <= @supply and @supply.is_finite() {
    0.0 <= @supply - state.food <= @supply
  }

  (@supply - state.food) * (1.0 - @cell_yield)
}

// Puts a state back into the two balances. This is false if the arithmetic has overflowed.
pub inline fn Stage.is_balanced(self, state: State) -> Bool {
  claim result == @is_steady(state)

  if not (@flush_rate > 0.0 and state.food >= 0.0 and state.cells >= 0.0) { return false }

  growth = @growth(state.food)
  eaten = growth / @flush_rate * state.cells / @cell_yield
  food_error = (@supply - state.food - eaten).abs()
  cell_error = if state.is_alive() { (growth / @loss_rate() - 1.0).abs() } else { 0.0 }
  food_error.is_finite() and food_error <= tolerance * @supply and cell_error <= tolerance
}

// The derivative of `growth`.
fn Stage.growth_slope(self, food: F64) -> F64 {
  inhibited = @inhibition_term(food)
  divisor = @half_saturation + food + inhibited
  @max_growth * ((@half_saturation - inhibited) / divisor) / divisor
}

// The spec functions below say what stability means in the model itself. They call none of the
// solver's code, and don't take its tolerance, so that a slip there can't change them too.
spec fn Stage.crowding(self, food: F64) -> F64 {
  if @inhibition is some(inhibition) { food * (food / inhibition) } else { 0.0 }
}

spec fn Stage.model_growth(self, food: F64) -> F64 {
  @max_growth * (food / (@half_saturation + food + @crowding(food)))
}

// Slurry flows, nothing is negative, and both balances hold to a billionth.
pub spec fn Stage.is_steady(self, state: State) -> Bool {
  growth = @model_growth(state.food)
  eaten = growth / @flush_rate * state.cells / @cell_yield
  @flush_rate > 0.0
    and @supply.is_finite()
    and state.food >= 0.0
    and state.cells >= 0.0
    and (@supply - state.food - eaten).abs() <= 1e-9 * @supply
    and (state.cells == 0.0 or (growth / (@flush_rate + @decay) - 1.0).abs() <= 1e-9)
}

// The textbook rule for a stirred tank, which needs no Jacobian. A population recovers from a
// disturbance if more food would speed its growth, which is so while food² is below the product of
// the two constants. An empty tank stays empty if a few microbes would be lost faster than they
// grew.
pub spec fn Stage.recovers(self, state: State) -> Bool {
  if state.cells > 0.0 {
    @crowding(state.food) < @half_saturation
  } else {
    @model_growth(state.food) < @flush_rate + @decay
  }
}

// The most by which growth can exceed the losses on this supply, as a share of them. At a
// population's tipping point this is zero, and rounding alone decides `recovers`.
pub spec fn Stage.headroom(self) -> F64 {
  peak = if @inhibition is some(inhibition) {
    @half_saturation.sqrt() * inhibition.sqrt()
  } else {
    @supply
  }

  @model_growth(if peak < @supply { peak } else { @supply }) / (@flush_rate + @decay) - 1.0
}

spec fn Stage.model_slope(self, food: F64) -> F64 {
  divisor = @half_saturation + food + @crowding(food)
  @max_growth * ((@half_saturation - @crowding(food)) / divisor) / divisor
}

// Far enough from zero that rounding can't change its sign, and too small to overflow.
spec fn has_clear_sign(share: F64) -> Bool { 1e-8 <= share.abs() <= 1e50 }

// The state isn't at a tipping point: the rates that decide its fate are clearly not zero, as
// shares of the rate at which cells are lost.
pub spec fn Stage.is_clear_cut(self, state: State) -> Bool {
  loss = @flush_rate + @decay
  slope = @model_slope(state.food) / loss
  if state.cells > 0.0 {
    has_clear_sign(slope * state.cells / @cell_yield) and @headroom() >= 1e-8
  } else {
    slope.is_finite()
      and has_clear_sign(@flush_rate / loss)
      and has_clear_sign(@model_growth(state.food) / loss - 1.0)
  }
}

// A state is undecided if it's too close to a tipping point to call, or isn't balanced.
pub type Stability = stable | unstable | undecided

// Says whether a small disturbance dies away, by the eigenvalues of the balances' Jacobian.
pub inline fn Stage.stability(self, state: State) -> Stability {
  claim if result != :undecided { @is_steady(state) }
  claim if result == :stable { @recovers(state) }
  claim if result == :stable and state.cells > 0.0 { @headroom() > 1e-9 }
  claim if result == :unstable { not @recovers(state) }
  claim if @is_steady(state) and @is_clear_cut(state) { result != :undecided }

  if not @is_balanced(state) { return :undecided }

  // At a tipping point the slope of growth is mere rounding, which a large population magnifies.
  if state.is_alive() and not @supports_life() { return :undecided }

  // Time is measured against the loss rate, so that one tolerance suits every tank.
  growth = @growth(state.food) / @loss_rate()
  response = @growth_slope(state.food) / @loss_rate() * state.cells / @cell_yield
  food_on_food = -@flush_rate / @loss_rate() - response
  cells_on_cells = growth - 1.0
  coupling = growth * response

  proof eigenvalues_follow_the_rule(self, state)
  if are_eigenvalues_below(-tolerance, food_on_food, cells_on_cells, coupling) == true {
    :stable
  } else if are_eigenvalues_below(tolerance, food_on_food, cells_on_cells, coupling) == false {
    :unstable
  } else {
    :undecided
  }
}

// The Routh-Hurwitz test, for whether both eigenvalues of a 2 by 2 matrix have real parts below
// `bound`. Its diagonal is `first` and `second`, and its other two entries multiply to `-coupling`.
// Returns none if the arithmetic overflows.
fn are_eigenvalues_below(bound: F64, first: F64, second: F64, coupling: F64) -> Bool? {
  diagonal_sum = (first - bound) + (second - bound)
  determinant = (first - bound) * (second - bound) + coupling
  if not diagonal_sum.is_finite() or not determinant.is_finite() { return none }
  diagonal_sum < 0.0 and determinant > 0.0
}
