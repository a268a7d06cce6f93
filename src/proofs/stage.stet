// Why the eigenvalues' verdict is the textbook rule's. Only signs matter, and rounding never flips
// one, so these hold for every float. `growth`, `response` and `outflow` are the shares of the loss
// rate that `Stage.stability` works out.
part of stage

proof fn eigenvalues_follow_the_rule(stage: Stage, state: State) {
  require stage.is_steady(state)

  spec loss = stage.loss_rate()
  spec growth = stage.growth(state.food) / loss
  spec response = stage.growth_slope(state.food) / loss * state.cells / stage.cell_yield
  spec outflow = -stage.flush_rate / loss
  spec first = outflow - response
  spec dies_away = are_eigenvalues_below(-tolerance, first, growth - 1.0, growth * response) == true
  spec grows = are_eigenvalues_below(tolerance, first, growth - 1.0, growth * response) == false
  claim if dies_away { stage.recovers(state) }
  claim if grows { not stage.recovers(state) }
  claim if stage.is_clear_cut(state) { dies_away or grows }

  prove identical(stage.model_growth(state.food), stage.growth(state.food))
  prove identical(stage.model_slope(state.food), stage.growth_slope(state.food))
  outflow_range(stage.flush_rate, stage.decay)
  share_of(stage.growth(state.food), loss)
  response_sign(stage.growth_slope(state.food), loss, state.cells, stage.cell_yield)
  if state.is_alive() {
    prove loss.is_finite()
    slope_sign(stage, state.food)
    living_verdict(growth, response, outflow)
    if stage.is_clear_cut(state) { living_is_decided(growth, response, outflow) }
  } else {
    empty_verdict(growth, response, outflow)
    if stage.is_clear_cut(state) { empty_is_decided(growth, response, outflow) }
  }
}

proof fn outflow_range(flush_rate: F64, decay: F64) {
  require flush_rate > 0.0, decay >= 0.0

  spec loss = flush_rate + decay
  claim loss > 0.0 and not (-flush_rate / loss > 0.0)
  claim if loss.is_finite() { -1.0 <= -flush_rate / loss <= 0.0 }
  claim if has_clear_sign(flush_rate / loss) { -1.0 <= -flush_rate / loss <= -1e-8 }

  prove loss >= flush_rate
}

// Growth matches the losses, so the determinant has the sign of the response.
proof fn living_verdict(growth: F64, response: F64, outflow: F64) {
  require (growth - 1.0).abs() <= tolerance, not (outflow > 0.0)

  spec first = outflow - response
  spec second = growth - 1.0
  spec coupling = growth * response
  claim if are_eigenvalues_below(-tolerance, first, second, coupling) == true { response > 0.0 }
  claim if are_eigenvalues_below(tolerance, first, second, coupling) == false { response < 0.0 }

  prove growth > 0.5
  prove second - -tolerance >= 0.0
  prove second - tolerance <= -1e-20
  prove if response <= 0.0 { coupling <= 0.0 }
  prove if first - -tolerance < 0.0 { not ((first - -tolerance) * (second - -tolerance) > 0.0) }
  prove if response >= 0.0 { coupling >= 0.0 and not (first - tolerance > -1e-10) }
  prove if first - tolerance <= -1e-10 { (first - tolerance) * (second - tolerance) > 0.0 }
}

// With no cells the matrix is triangular, so the verdict is the sign of their net growth.
proof fn empty_verdict(growth: F64, response: F64, outflow: F64) {
  require response == 0.0 or response.is_nan(), not (outflow > 0.0)

  spec first = outflow - response
  spec second = growth - 1.0
  spec coupling = growth * response
  claim if are_eigenvalues_below(-tolerance, first, second, coupling) == true { growth < 1.0 }
  claim if are_eigenvalues_below(tolerance, first, second, coupling) == false { growth > 1.0 }

  prove coupling == 0.0 or coupling.is_nan()
  prove if first - -tolerance < 0.0 and growth >= 1.0 {
    not ((first - -tolerance) * (second - -tolerance) > 0.0)
  }

  prove not (first - tolerance > -1e-10)
  prove if growth <= 1.0 { second - tolerance <= -1e-10 }
  prove if first - tolerance <= -1e-10 and growth <= 1.0 {
    (first - tolerance) * (second - tolerance) > 0.0
  }
}

proof fn slope_sign(stage: Stage, food: F64) {
  require food >= 0.0, stage.growth(food) > 0.0

  claim if stage.growth_slope(food) > 0.0 { stage.crowding(food) < stage.half_saturation }
  claim if stage.growth_slope(food) < 0.0 { stage.crowding(food) > stage.half_saturation }

  spec inhibited = stage.inhibition_term(food)
  spec divisor = stage.half_saturation + food + inhibited
  prove inhibited >= 0.0
  prove divisor > 0.0
  prove not (food / divisor < 0.0)
  prove stage.max_growth > 0.0
}

proof fn response_sign(slope: F64, loss: F64, cells: F64, cell_yield: F64) {
  require loss > 0.0, cells >= 0.0, cell_yield > 0.0

  spec response = slope / loss * cells / cell_yield
  claim if response > 0.0 { slope > 0.0 }
  claim if response < 0.0 { slope < 0.0 }
  claim if cells == 0.0 { response == 0.0 or response.is_nan() }
  claim if cells == 0.0 and (slope / loss).is_finite() { response == 0.0 }
}

proof fn share_of(growth: F64, loss: F64) {
  require loss > 0.0

  claim if growth / loss < 1.0 { growth < loss }
  claim if growth / loss > 1.0 { growth > loss }
  claim if (growth / loss - 1.0).abs() <= tolerance { growth > 0.0 }
}

proof fn living_is_decided(growth: F64, response: F64, outflow: F64) {
  require (growth - 1.0).abs() <= tolerance, -1.0 <= outflow <= 0.0, has_clear_sign(response)

  spec first = outflow - response
  spec second = growth - 1.0
  spec coupling = growth * response
  claim if response > 0.0 {
    are_eigenvalues_below(-tolerance, first, second, coupling) == true
  }

  claim if response < 0.0 {
    are_eigenvalues_below(tolerance, first, second, coupling) == false
  }
}

proof fn empty_is_decided(growth: F64, response: F64, outflow: F64) {
  require response == 0.0, -1.0 <= outflow <= -1e-8, has_clear_sign(growth - 1.0)

  spec first = outflow - response
  spec second = growth - 1.0
  spec coupling = growth * response
  claim if second < 0.0 {
    are_eigenvalues_below(-tolerance, first, second, coupling) == true
  }

  claim if second > 0.0 {
    are_eigenvalues_below(tolerance, first, second, coupling) == false
  }
}

// No food level gives more than the fastest growth, so that has to beat the losses too.
pub proof fn life_keeps_up(stage: Stage, state: State) {
  claim if stage.is_steady(state) and stage.headroom() > 1e-9 {
    stage.flush_rate + stage.decay <= stage.max_growth
  }

  if stage.is_steady(state) and stage.headroom() > 1e-9 {
    spec food = stage.best_food()
    prove food >= 0.0
    prove stage.half_saturation + food + stage.crowding(food) >= food
    prove stage.model_growth(food) / (stage.flush_rate + stage.decay) > 1.0
    share_of(stage.model_growth(food), stage.flush_rate + stage.decay)
    prove 0.0 <= food / (stage.half_saturation + food + stage.crowding(food)) <= 1.0
  }
}
