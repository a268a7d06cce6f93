// A slow version of the chemistry, written from README.md. It shares no code with the solver, and
// finds where growth meets the losses by halving, where the solver uses the quadratic formula.
import ./plan { Microbes, Month, Plan, Seasonal, WashWater }

pub data ModelMonth {
  label: Text,
  gas_m3_per_day: F64 = 0.0,
  uncorrected_m3_per_day: F64 = 0.0,
  is_fragile: Bool = false,
  is_limited: Bool = false,
}

data Population { fastest: F64, half: F64, inhibition: F64, loss: F64 }

fn population(microbes: Microbes, inhibition: F64, celsius: F64, flush: F64) -> Population {
  cold = microbes.theta.pow(max(microbes.best_c - celsius, 0.0))
  heat = max(celsius - microbes.best_c, 0.0) / (microbes.lethal_c - microbes.best_c)
  Population {
    fastest: microbes.max_growth_per_day / cold * max(1.0 - heat, 0.0),
    half: microbes.half_saturation_g_per_l,
    inhibition,
    loss: flush + microbes.decay_per_day,
  }
}

fn Population.gains_on(self, food: F64) -> Bool {
  @fastest * food > @loss * (@half + food + food * food / @inhibition)
}

// Returns how much of the supply a well seeded population eats, or none if it dies out.
fn Population.eats(self, supply: F64) -> F64? {
  var too_little = 0.0, enough = min(supply, (@half * @inhibition).sqrt())
  if not @gains_on(enough) { return none }
  for _ in 0..70 {
    middle = (too_little + enough) / 2.0
    if @gains_on(middle) { enough = middle } else { too_little = middle }
  }

  supply - enough
}

pub fn model_month(plan: Plan, tank_m3: F64, celsius: F64, dung_kg_per_day: F64) -> ModelMonth {
  litres = dung_kg_per_day + dung_kg_per_day * plan.feed.water_litres_per_kg
  flush = litres / (1000.0 * tank_m3)
  acid_formers = population(plan.acid_formers, F64.infinity(), celsius, flush)
  methane_formers = population(plan.methane_formers, plan.acid_inhibition_g_per_l, celsius, flush)

  digested = acid_formers.eats(dung_kg_per_day * plan.feed.degradable_g_per_kg / litres)
  acids = dung_kg_per_day * plan.feed.acids_g_per_kg / litres
    + (digested else 0.0) * (1.0 - plan.acid_formers.cell_yield)
  eaten = methane_formers.eats(acids)
    else return ModelMonth { label: if digested is none { "washed out" } else { "sour" } }

  gas = 0.00035 * litres * eaten * (1.0 - plan.methane_formers.cell_yield)
  in_dung = 0.00035 * dung_kg_per_day * (plan.feed.degradable_g_per_kg + plan.feed.acids_g_per_kg)
  ModelMonth {
    label: "working",
    gas_m3_per_day: min(gas * plan.gas_factor, in_dung),
    uncorrected_m3_per_day: gas,
    is_fragile: not methane_formers.gains_on(acids),
    is_limited: gas * plan.gas_factor > in_dung,
  }
}

// Months are counted from 0.
pub fn model_figure(seasonal: Seasonal, month: Int) -> F64 {
  match seasonal {
    :all_year(figure) => figure
    :by_month(figures) => figures[month]
  }
}

pub fn model_demand(water: WashWater, month: Int, celsius: F64) -> F64 {
  litres = model_figure(water.litres_per_day, month)
  megajoules = 0.004186 * litres * max(water.hot_c - celsius, 0.0)
  megajoules / (35.8 * water.burner_efficiency)
}

// Returns Feed, Least and Most. More feed never revives a tank, so this stops once it has failed.
pub fn model_feed_range(
  plan: Plan,
  tank_m3: F64,
  celsius: F64,
  demand: F64,
  slack: Int,
) -> (Int, Int, Int)? {
  var good = List<Int>()
  for kg in 1..=100_000 {
    month = model_month(plan, tank_m3, celsius, F64(kg))
    if month.label != "working" { break }
    if month.gas_m3_per_day >= demand { good.push(kg) }
  }

  is_good = Set.of(good)
  feed = try good.first_where(kg => {
    for near in kg - slack..=kg + slack {
      if not is_good.has(near) { return false }
    }

    true
  })

  var least = feed, most = feed
  while is_good.has(least - 1) { least -= 1 }
  while is_good.has(most + 1) { most += 1 }
  (feed, least, most)
}

// Returns the first whole feed above the month's dung on which the tank works but misses demand.
pub fn model_feed_that_misses_demand(plan: Plan, tank_m3: F64, month: Int) -> Int? {
  celsius = plan.temperatures_c[month]
  dung = try model_figure(plan.feed.dung_kg_per_day, month).floor().to_int()
  for kg in dung + 1..=100_000 {
    fed = model_month(plan, tank_m3, celsius, F64(kg))
    if fed.label != "working" { break }
    if fed.gas_m3_per_day < model_demand(plan.wash_water, month, celsius) { return kg }
  }

  none
}

// Gives the sentence with its months filled in, or no line if there are none.
fn naming_months(sentence: Str, is_named: fn(Int) -> Bool) -> List<Text> {
  var names = List<Text>()
  for i in 0..12 {
    if is_named(i) { names.push(Month.all[i].title) }
  }

  if names.is_empty() { [] } else { [sentence.replace("MONTHS", names.join(", "))] }
}

// The lines under the table of a tank that's given these twelve feeds.
pub fn model_footnotes(plan: Plan, tank_m3: F64, feeds: [F64]) -> List<Text> {
  naming_months("Gas is limited to what the feed holds in MONTHS.", i => {
    model_month(plan, tank_m3, plan.temperatures_c[i], feeds[i]).is_limited
  })
}

// The report's last lines, if that tank is recommended.
pub fn model_warnings(plan: Plan, tank_m3: F64, feeds: [F64]) -> List<Text> {
  fragile = naming_months("It is fragile in MONTHS.", i => {
    model_month(plan, tank_m3, plan.temperatures_c[i], feeds[i]).is_fragile
  })

  rising = naming_months(
    "Its feed rises by more than a quarter in MONTHS. A sudden rise can sour it, so build up slowly.",
    i => feeds[i] > 1.25 * feeds[if i == 0 { 11 } else { i - 1 }],
  )

  stopped = naming_months("A degree colder or warmer would stop it in MONTHS.", i => {
    [-1.0, 1.0].any(change => {
      celsius = (plan.temperatures_c[i] + change).clamp(0.0, 100.0)
      model_month(plan, tank_m3, celsius, feeds[i]).label != "working"
    })
  })

  fragile + rising + stopped
}
