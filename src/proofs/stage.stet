// Why the eigenvalues' verdict is the textbook rule's. Only signs matter, and rounding never flips
// one, so these hold for every float. `growth`, `response` and `outflow` are the shares of the loss
// rate that `Stage.stability` works out.
part of stage

// Growth matches the losses, so the determinant has the sign of the response.
proof fn living_verdict(growth: F64, response: F64, outflow: F64) {
  require (growth - 1.0).abs() <= tolerance, not (outflow > 0.0)

  spec first = outflow - response
  spec second = growth - 1.0
  spec coupling = growth * response
  claim if are_eigenvalues_below(-tolerance, first, second, coupling) == true { response > 0.0 }
  claim if are_eigenvalues_below(tolerance, first, second, coupling) == false { response < 0.0 }

  prove growth > 0.5
  prove second - -tolerance >= 0.0
  prove second - tolerance <= -1e-20
  prove if response <= 0.0 { coupling <= 0.0 }
  prove if first - -tolerance < 0.0 { not ((first - -tolerance) * (second - -tolerance) > 0.0) }
  prove if response >= 0.0 { coupling >= 0.0 and not (first - tolerance > -1e-10) }
  prove if first - tolerance <= -1e-10 { (first - tolerance) * (second - tolerance) > 0.0 }
}

// With no cells the matrix is triangular, so the verdict is the sign of their net growth.
proof fn empty_verdict(growth: F64, response: F64, outflow: F64) {
  require response == 0.0 or response.is_nan(), not (outflow > 0.0)

  spec first = outflow - response
  spec second = growth - 1.0
  spec coupling = growth * response
  claim if are_eigenvalues_below(-tolerance, first, second, coupling) == true { growth < 1.0 }
  claim if are_eigenvalues_below(tolerance, first, second, coupling) == false { growth > 1.0 }

  prove coupling == 0.0 or coupling.is_nan()
  prove if first - -tolerance < 0.0 and growth >= 1.0 {
    not ((first - -tolerance) * (second - -tolerance) > 0.0)
  }

  prove not (first - tolerance > -1e-10)
  prove if growth <= 1.0 { second - tolerance <= -1e-10 }
  prove if first - tolerance <= -1e-10 and growth <= 1.0 {
    (first - tolerance) * (second - tolerance) > 0.0
  }
}

proof fn slope_sign(stage: Stage, food: F64) {
  require food >= 0.0, stage.growth(food) > 0.0

  claim if stage.growth_slope(food) > 0.0 { stage.crowding(food) < stage.half_saturation }
  claim if stage.growth_slope(food) < 0.0 { stage.crowding(food) > stage.half_saturation }

  spec inhibited = stage.inhibition_term(food)
  spec divisor = stage.half_saturation + food + inhibited
  prove inhibited >= 0.0
  prove divisor > 0.0
  prove not (food / divisor < 0.0)
  prove stage.max_growth > 0.0
}

proof fn response_sign(slope: F64, loss: F64, cells: F64, cell_yield: F64) {
  require loss > 0.0, cells >= 0.0, cell_yield > 0.0

  spec response = slope / loss * cells / cell_yield
  claim if response > 0.0 { slope > 0.0 }
  claim if response < 0.0 { slope < 0.0 }
  claim if cells == 0.0 { response == 0.0 or response.is_nan() }
  claim if cells == 0.0 and (slope / loss).is_finite() { response == 0.0 }
}

proof fn share_of(growth: F64, loss: F64) {
  require loss > 0.0

  claim if growth / loss < 1.0 { growth < loss }
  claim if growth / loss > 1.0 { growth > loss }
  claim if (growth / loss - 1.0).abs() <= tolerance { growth > 0.0 }
}

proof fn living_is_decided(growth: F64, response: F64, outflow: F64) {
  require (growth - 1.0).abs() <= tolerance, -1.0 <= outflow <= 0.0, has_clear_sign(response)

  spec first = outflow - response
  spec second = growth - 1.0
  spec coupling = growth * response
  claim if response > 0.0 {
    are_eigenvalues_below(-tolerance, first, second, coupling) == true
  }

  claim if response < 0.0 {
    are_eigenvalues_below(tolerance, first, second, coupling) == false
  }
}

proof fn empty_is_decided(growth: F64, response: F64, outflow: F64) {
  require response == 0.0, -1.0 <= outflow <= -1e-8, has_clear_sign(growth - 1.0)

  spec first = outflow - response
  spec second = growth - 1.0
  spec coupling = growth * response
  claim if second < 0.0 {
    are_eigenvalues_below(-tolerance, first, second, coupling) == true
  }

  claim if second > 0.0 {
    are_eigenvalues_below(tolerance, first, second, coupling) == false
  }
}
