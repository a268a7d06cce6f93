// Why gas never exceeds what was fed in. Rounding keeps numbers in order, so this needs no
// tolerance.
part of digester

proof fn cod_is_never_gained(plan: Plan, conditions: Conditions, acid: State, methane: State) {
  spec first = acid_stage(plan, conditions)
  spec second = methane_stage(plan, conditions, acid)
  spec gas = slurry_litres_per_day(plan, conditions.dung_kg_per_day) * second.product(methane)
    * methane_litres_per_g / 1000.0

  require not (acid.food > first.supply), not (methane.food > second.supply)

  claim if first.is_steady(acid)
      and second.is_steady(methane)
      and conditions.dung_kg_per_day >= 0.0
      and gas.is_finite() {
    0.0 <= gas <= methane_in_slurry(plan.feed, conditions.dung_kg_per_day)
  }

  if first.is_steady(acid)
      and second.is_steady(methane)
      and conditions.dung_kg_per_day >= 0.0
      and gas.is_finite() {
    spec litres = 1.0 + plan.feed.water_litres_per_kg
    spec fed = plan.feed.acids_g_per_kg / litres + plan.feed.degradable_g_per_kg / litres
    prove 0.0 <= first.product(acid) <= plan.feed.degradable_g_per_kg / litres
    sum_keeps_order(
      plan.feed.acids_g_per_kg / litres,
      first.product(acid),
      plan.feed.degradable_g_per_kg / litres,
    )
    prove second.supply <= fed
    prove 0.0 <= second.product(methane) <= fed
    flowing_slurry(conditions.dung_kg_per_day, litres, conditions.tank_m3)
    more_cod_more_gas(conditions.dung_kg_per_day * litres, second.product(methane), fed)
  }
}

proof fn sum_keeps_order(base: F64, less: F64, more: F64) {
  require base >= 0.0, 0.0 <= less <= more

  claim base + less <= base + more
}

proof fn flowing_slurry(dung: F64, litres: F64, tank_m3: F64) {
  require dung >= 0.0, litres >= 1.0, dung * litres / 1000.0 / tank_m3 > 0.0

  claim dung * litres > 0.0
}

proof fn more_cod_more_gas(litres: F64, made: F64, fed: F64) {
  require litres > 0.0, 0.0 <= made <= fed, (litres * made * 0.35 / 1000.0).is_finite()

  claim 0.0 <= litres * made * 0.35 / 1000.0 <= litres * fed * 0.35 / 1000.0
}
