// The two stages together. Acid formers turn dung into acids, and methane formers turn those into
// methane. Whatever COD a population eats and doesn't keep as cells, it passes on.
import ./plan { Celsius, Feed, Microbes, Plan }
import ./stage { Stability, Stage, State, life_keeps_up }

part proofs/digester, proofs/stable_gas

// At 0 °C and one atmosphere.
const methane_litres_per_g = 0.35

// What varies between the balances that are solved for one plan.
pub data Conditions { tank_m3: F64, dung_kg_per_day: F64, temperature_c: Celsius }

pub data Solution {
  acid_formers: State,
  methane_formers: State,  // Their food is the acid in the tank.
  stability: Stability,
  methane_m3_per_day: F64,
}

pub fn can_be_relied_on(solution: Solution) -> Bool {
  solution.stability == :stable
    and solution.methane_formers.is_alive()
    and solution.methane_m3_per_day.is_finite()
}

// A kilogram of dung takes up a litre.
fn slurry_litres_per_kg(plan: Plan) -> F64 { 1.0 + plan.feed.water_litres_per_kg }

pub fn slurry_litres_per_day(plan: Plan, dung_kg_per_day: F64) -> F64 {
  dung_kg_per_day * slurry_litres_per_kg(plan)
}

fn flush_rate(plan: Plan, conditions: Conditions) -> F64 {
  slurry_litres_per_day(plan, conditions.dung_kg_per_day) / 1000.0 / conditions.tank_m3
}

fn max_growth_at(microbes: Microbes, temperature_c: Celsius) -> F64 {
  share = if temperature_c <= microbes.best_c {
    microbes.theta.pow(temperature_c - microbes.best_c)
  } else if temperature_c < microbes.lethal_c {
    (microbes.lethal_c - temperature_c) / (microbes.lethal_c - microbes.best_c)
  } else {
    0.0
  }

  microbes.max_growth_per_day * share
}

// Each population's fastest growth at one temperature. It's slow to work out, so a search over
// feeds does that once.
pub data MaxGrowth { acid_formers: F64, methane_formers: F64 }

pub fn max_growth_of(plan: Plan, temperature_c: Celsius) -> MaxGrowth {
  MaxGrowth {
    acid_formers: max_growth_at(plan.acid_formers, temperature_c),
    methane_formers: max_growth_at(plan.methane_formers, temperature_c),
  }
}

fn stage_of(
  plan: Plan,
  conditions: Conditions,
  microbes: Microbes,
  max_growth: F64,
  supply: F64,
) -> Stage {
  Stage {
    flush_rate: flush_rate(plan, conditions),
    supply,
    max_growth,
    half_saturation: microbes.half_saturation_g_per_l,
    inhibition: none,
    decay: microbes.decay_per_day,
    cell_yield: microbes.cell_yield,
  }
}

fn acid_stage_with(plan: Plan, conditions: Conditions, max_growth: F64) -> Stage {
  supply = plan.feed.degradable_g_per_kg / slurry_litres_per_kg(plan)
  stage_of(plan, conditions, plan.acid_formers, max_growth, supply)
}

// The second stage lives on what the first makes, and on the acids that come with the dung.
fn methane_stage_with(plan: Plan, conditions: Conditions, max_growth: F64, made: F64) -> Stage {
  supply = plan.feed.acids_g_per_kg / slurry_litres_per_kg(plan) + made
  Stage {
    ..stage_of(plan, conditions, plan.methane_formers, max_growth, supply),
    inhibition: plan.acid_inhibition_g_per_l,
  }
}

pub fn acid_stage(plan: Plan, conditions: Conditions) -> Stage {
  acid_stage_with(plan, conditions, max_growth_at(plan.acid_formers, conditions.temperature_c))
}

pub fn methane_stage(plan: Plan, conditions: Conditions, acid_formers: State) -> Stage {
  max_growth = max_growth_at(plan.methane_formers, conditions.temperature_c)
  made = acid_stage(plan, conditions).product(acid_formers)
  methane_stage_with(plan, conditions, max_growth, made)
}

fn methane_m3_per_day(plan: Plan, conditions: Conditions, made_g_per_l: F64) -> F64 {
  slurry_litres_per_day(plan, conditions.dung_kg_per_day) * made_g_per_l * methane_litres_per_g
    / 1000.0
}

// All the methane that the day's feed holds.
pub fn most_methane_m3_per_day(plan: Plan, conditions: Conditions) -> F64 {
  acids = plan.feed.acids_g_per_kg / slurry_litres_per_kg(plan)
  degradable = plan.feed.degradable_g_per_kg / slurry_litres_per_kg(plan)
  methane_m3_per_day(plan, conditions, acids + degradable)
}

// Nothing in the second stage acts on the first, so the Jacobian of all four balances is block
// triangular, and its eigenvalues are just those of the two stages.
table joint_stability(first: Stability, second: Stability) -> Stability {
  :stable   | :stable   => :stable
  :unstable | _         => :unstable
  _         | :unstable => :unstable
  _         | _         => :undecided
}

// Both stages are in balance, and would recover from a small disturbance. This is the model's own
// rule, and doesn't use the program's stability test.
pub spec fn is_stable(plan: Plan, conditions: Conditions, solution: Solution) -> Bool {
  first = acid_stage(plan, conditions)
  second = methane_stage(plan, conditions, solution.acid_formers)
  first.is_steady(solution.acid_formers)
    and first.recovers(solution.acid_formers)
    and second.is_steady(solution.methane_formers)
    and second.recovers(solution.methane_formers)
}

// Each living population can outgrow its losses by more than rounding could account for.
pub spec fn has_headroom(plan: Plan, conditions: Conditions, solution: Solution) -> Bool {
  first = acid_stage(plan, conditions)
  second = methane_stage(plan, conditions, solution.acid_formers)
  (solution.acid_formers.cells == 0.0 or first.headroom() > 1e-9)
    and (solution.methane_formers.cells == 0.0 or second.headroom() > 1e-9)
}

// Both stages are in balance, and neither is at a tipping point.
pub spec fn is_clear_cut(plan: Plan, conditions: Conditions, solution: Solution) -> Bool {
  first = acid_stage(plan, conditions)
  second = methane_stage(plan, conditions, solution.acid_formers)
  first.is_steady(solution.acid_formers)
    and first.is_clear_cut(solution.acid_formers)
    and second.is_steady(solution.methane_formers)
    and second.is_clear_cut(solution.methane_formers)
}

// The methane that a day's slurry would give if all of its COD became gas.
pub spec fn methane_in_slurry(feed: Feed, dung_kg_per_day: F64) -> F64 {
  litres = 1.0 + feed.water_litres_per_kg
  dung_kg_per_day * litres * (feed.acids_g_per_kg / litres + feed.degradable_g_per_kg / litres)
    * 0.35 / 1000.0
}

// The solution makes no more methane than was fed in.
pub spec fn is_within_feed(plan: Plan, conditions: Conditions, solution: Solution) -> Bool {
  0.0 <= solution.methane_m3_per_day <= methane_in_slurry(plan.feed, conditions.dung_kg_per_day)
}

// Returns every steady solution, stable or not. There are at most six.
pub fn find_solutions(plan: Plan, conditions: Conditions) -> List<Solution> {
  claim every solution in result {
    match solution.stability {
      :stable => is_stable(plan, conditions, solution) and has_headroom(plan, conditions, solution)
      :unstable => not is_stable(plan, conditions, solution)
      :undecided => not is_clear_cut(plan, conditions, solution)
    }
  }

  // Each steady state of the first stage is paired with each one of the second.
  claim every acid in acid_stage(plan, conditions).steady_states() {
    every methane in methane_stage(plan, conditions, acid).steady_states() {
      any solution in result {
        identical(solution.acid_formers, acid) and identical(solution.methane_formers, methane)
      }
    }
  }

  // They're in the order of those states, and there are no others.
  claim identical(
    result,
    acid_stage(plan, conditions)
      .steady_states()
      .flat_map(acid => solutions_with(plan, conditions, acid)),
  )

  claim every solution in result {
    if solution.stability == :stable
        and conditions.dung_kg_per_day >= 0.0
        and solution.methane_m3_per_day.is_finite() {
      is_within_feed(plan, conditions, solution)
    }
  }

  var solutions = List<Solution>()
  first = acid_stage(plan, conditions)
  for acid_formers in first.steady_states() {
    second = methane_stage(plan, conditions, acid_formers)
    for methane_formers in second.steady_states() {
      proof cod_is_never_gained(plan, conditions, acid_formers, methane_formers)
      solutions.push(Solution {
        acid_formers,
        methane_formers,
        stability: joint_stability(
          first.stability(acid_formers),
          second.stability(methane_formers),
        ),
        methane_m3_per_day: methane_m3_per_day(plan, conditions, second.product(methane_formers)),
      })
    }
  }

  solutions
}

// Returns the gas of the first solution that can be relied on. It builds no list and stops there,
// since a schedule may ask this a hundred million times.
pub inline fn find_stable_gas(plan: Plan, conditions: Conditions, growth: MaxGrowth) -> F64? {
  claim if identical(growth, max_growth_of(plan, conditions.temperature_c)) {
    if find_solutions(plan, conditions).first_where(each => can_be_relied_on(each))
        is some(chosen) {
      result is some(gas) and identical(gas, chosen.methane_m3_per_day)
    } else {
      result is none
    }
  }

  proof first_reliable_solution(plan, conditions)
  first = acid_stage_with(plan, conditions, growth.acid_formers)
  for possible_acid_formers in first.possible_states() {
    acid_formers = possible_acid_formers else continue
    made = first.product(acid_formers)
    second = methane_stage_with(plan, conditions, growth.methane_formers, made)
    for possible_methane_formers in second.possible_states() {
      methane_formers = possible_methane_formers else continue
      if methane_formers.is_alive()
          and first.stability(acid_formers) == :stable
          and second.stability(methane_formers) == :stable {
        gas = methane_m3_per_day(plan, conditions, second.product(methane_formers))
        if gas.is_finite() { return gas }
      }
    }
  }

  none
}

// The methane formers are lost faster than any amount of food would let them grow.
pub fn outpaces_methane_formers(plan: Plan, conditions: Conditions, growth: MaxGrowth) -> Bool {
  flush_rate(plan, conditions) + plan.methane_formers.decay_per_day > growth.methane_formers
}
