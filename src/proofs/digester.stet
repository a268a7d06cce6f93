// Why gas never exceeds what was fed in, and what follows from feeding more. Rounding keeps numbers
// in order, so this needs no tolerance.
part of digester

proof fn cod_is_never_gained(plan: Plan, conditions: Conditions, acid: State, methane: State) {
  spec first = acid_stage(plan, conditions)
  spec second = methane_stage(plan, conditions, acid)
  spec gas = slurry_litres_per_day(plan, conditions.dung_kg_per_day) * second.product(methane)
    * methane_litres_per_g / 1000.0

  require not (acid.food > first.supply), not (methane.food > second.supply)

  claim if first.is_steady(acid)
      and second.is_steady(methane)
      and conditions.dung_kg_per_day >= 0.0
      and gas.is_finite() {
    0.0 <= gas <= methane_in_slurry(plan.feed, conditions.dung_kg_per_day)
  }

  if first.is_steady(acid)
      and second.is_steady(methane)
      and conditions.dung_kg_per_day >= 0.0
      and gas.is_finite() {
    spec litres = 1.0 + plan.feed.water_litres_per_kg
    spec fed = plan.feed.acids_g_per_kg / litres + plan.feed.degradable_g_per_kg / litres
    prove 0.0 <= first.product(acid) <= plan.feed.degradable_g_per_kg / litres
    sum_keeps_order(
      plan.feed.acids_g_per_kg / litres,
      first.product(acid),
      plan.feed.degradable_g_per_kg / litres,
    )
    prove second.supply <= fed
    prove 0.0 <= second.product(methane) <= fed
    flowing_slurry(conditions.dung_kg_per_day, litres, conditions.tank_m3)
    more_cod_more_gas(conditions.dung_kg_per_day * litres, second.product(methane), fed)
  }
}

proof fn sum_keeps_order(base: F64, less: F64, more: F64) {
  require base >= 0.0, 0.0 <= less <= more

  claim base + less <= base + more
}

proof fn flowing_slurry(dung: F64, litres: F64, tank_m3: F64) {
  require dung >= 0.0, litres >= 1.0, dung * litres / 1000.0 / tank_m3 > 0.0

  claim dung * litres > 0.0
}

proof fn more_cod_more_gas(litres: F64, made: F64, fed: F64) {
  require litres > 0.0, 0.0 <= made <= fed, (litres * made * 0.35 / 1000.0).is_finite()

  claim 0.0 <= litres * made * 0.35 / 1000.0 <= litres * fed * 0.35 / 1000.0
}

// Water adds no methane, so that's just what the dung holds, apart from rounding.
pub proof fn slurry_holds_what_dung_does(feed: Feed, dung_kg_per_day: F64) {
  require 0.0 <= dung_kg_per_day <= 1e15, feed.water_litres_per_kg <= 1e15
  require feed.acids_g_per_kg <= 1e15, feed.degradable_g_per_kg <= 1e15

  claim methane_in_slurry(feed, dung_kg_per_day)
    <= dung_kg_per_day * (feed.acids_g_per_kg + feed.degradable_g_per_kg) * 0.00035 * 1.000000000001
      + 1e-12
}

proof fn more_dung_flushes_faster(less: F64, more: F64, litres: F64, tank_m3: F64) {
  require 0.0 < less <= more, litres >= 1.0

  spec faster = more * litres / 1000.0 / tank_m3
  claim if faster > 0.0 { not (less * litres / 1000.0 / tank_m3 > faster) }

  prove 0.0 < less * litres <= more * litres
  prove 0.0 <= less * litres / 1000.0 <= more * litres / 1000.0
}

proof fn loss_keeps_order(slower: F64, faster: F64, decay: F64) {
  require slower <= faster, decay.is_finite()

  claim slower + decay <= faster + decay
}

pub proof fn more_dung_holds_more(feed: Feed, less_kg: F64, more_kg: F64) {
  require 0.0 < less_kg <= more_kg

  claim if methane_in_slurry(feed, less_kg) > 0.0 {
    methane_in_slurry(feed, less_kg) <= methane_in_slurry(feed, more_kg)
  }

  spec litres = 1.0 + feed.water_litres_per_kg
  spec fed = feed.acids_g_per_kg / litres + feed.degradable_g_per_kg / litres
  prove 0.0 < less_kg * litres <= more_kg * litres
  if methane_in_slurry(feed, less_kg) > 0.0 {
    prove fed > 0.0
    prove less_kg * litres * fed <= more_kg * litres * fed
  }
}

// Once flushing outpaces the methane formers, they can't live on that much dung or on any more.
pub proof fn more_dung_never_works(
  plan: Plan,
  less: Conditions,
  more: Conditions,
  solution: Solution,
) {
  require outpaces_methane_formers(plan, less, max_growth_of(plan, more.temperature_c))
  require identical(less.tank_m3, more.tank_m3), 0.0 < less.dung_kg_per_day <= more.dung_kg_per_day

  claim if is_stable(plan, more, solution) and has_headroom(plan, more, solution) {
    not solution.methane_formers.is_alive()
  }

  more_dung_flushes_faster(
    less.dung_kg_per_day,
    more.dung_kg_per_day,
    slurry_litres_per_kg(plan),
    more.tank_m3,
  )
  spec decay = plan.methane_formers.decay_per_day
  if flush_rate(plan, more) > 0.0 {
    prove flush_rate(plan, less) <= flush_rate(plan, more)
    loss_keeps_order(flush_rate(plan, less), flush_rate(plan, more), decay)
    prove flush_rate(plan, more) + decay > max_growth_at(plan.methane_formers, more.temperature_c)
  }

  life_keeps_up(methane_stage(plan, more, solution.acid_formers), solution.methane_formers)
}
