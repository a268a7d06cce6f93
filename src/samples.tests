// Plans that the tests of several modules share. To make another, set the fields of one of these.
// If a test is about a plan's text, such as one that's refused, edit that with `replace_once`.
import random
import ./digester { Conditions }
import ./plan { Celsius, Feed, Microbes, Month, Plan, Positive, WashWater, parse_plan }

const village_bytes: [u8] = embed "../examples/village.json"

pub fn village_json() -> Text { village_bytes.utf8_lossy() }

// Unlike `replace`, this can't silently miss, or hit twice, once the example is reworded.
pub fn replace_once(source: Str, before: Str, after: Str) -> Text {
  require source.count(before) == 1

  source.replace(before, after)
}

// Returns the error that the adviser would see, or "accepted".
pub fn refusal_of(source: [u8]) -> Text {
  _ = parse_plan(source) catch e { return e.public_message() }
  "accepted"
}

pub fn village() -> Plan {
  parse_plan(village_bytes) catch e { panic("the example is invalid: {e}") }
}

// Methane formers grow by at most 0.04 a day at 35 °C. 200 kg flush 10 m³ at just that rate.
pub fn slow_village() -> Plan {
  var plan = Plan { ..village(), temperatures_c: List.filled(12, 35.0), tank_sizes_m3: [10.0] }
  plan.methane_formers.max_growth_per_day = 0.12
  plan.methane_formers.half_saturation_g_per_l = 10.0
  plan.methane_formers.decay_per_day = 0.0
  plan
}

// These methane formers outlast the acid formers, so gas runs short well before the tank stops.
pub fn hardy_village() -> Plan {
  var plan = village()
  plan.methane_formers.max_growth_per_day = 1.0
  plan
}

// May kills the methane formers, and June the acid formers too. Neither month's water needs
// heating.
pub fn overheated_village() -> Plan {
  var plan = Plan { ..village(), tank_sizes_m3: [14.0] }
  plan.temperatures_c[4] = 46.0
  plan.temperatures_c[5] = 50.0
  plan.wash_water.hot_c = 30.0
  plan
}

// As its feed grows, gas falls while the slow acid formers are flushed out, and then rises again on
// the dung's own acids.
pub fn two_humped_village() -> Plan {
  var plan = Plan { ..village(), temperatures_c: List.filled(12, 35.0), tank_sizes_m3: [10.0] }
  plan.feed.dung_kg_per_day = :all_year(1200.0)
  plan.feed.acids_g_per_kg = 20.0
  plan.acid_formers.max_growth_per_day = 0.15
  plan.methane_formers.max_growth_per_day = 0.6
  plan
}

pub fn first_tank_in_january(plan: Plan) -> Conditions {
  Conditions {
    tank_m3: plan.tank_sizes_m3[0],
    dung_kg_per_day: plan.dung_kg_per_day(:january),
    temperature_c: plan.temperatures_c[0],
  }
}

type Level = Int where 1 <= it <= 40
type Degrees = Int where 10 <= it <= 48

// A village unlike the example, but whose figures could be real.
pub data Variation {
  dung: Level,
  water: Level,
  strength: Level,
  acid_growth: Level,
  methane_growth: Level,
  inhibition: Level,
  wash_water: Level,
  temperatures: [Degrees; 12],
  is_mild: Bool,  // Twelve random months are seldom all good ones.
  tank: Level,
  other_tanks: [Level; 3],
}

pub fn Variation.plan(self) -> Plan {
  var plan = village()
  plan.feed = Feed {
    dung_kg_per_day: :all_year(F64(@dung * 20)),
    water_litres_per_kg: F64(@water - 1) / 10.0,
    degradable_g_per_kg: F64(@strength * 5),
    acids_g_per_kg: F64(@strength % 7),
  }

  plan.acid_formers = Microbes { ..plan.acid_formers, max_growth_per_day: F64(@acid_growth) / 10.0 }
  plan.methane_formers = Microbes {
    ..plan.methane_formers,
    max_growth_per_day: F64(@methane_growth + 3) / 20.0,
  }

  plan.acid_inhibition_g_per_l = F64(@inhibition)
  plan.wash_water.litres_per_day = :all_year(F64(@wash_water * 10))
  plan.temperatures_c =
    @temperatures.map(degrees => F64(if @is_mild { 25 + degrees / 4 } else { degrees }))
  plan.tank_sizes_m3 = [F64(@tank)] + @other_tanks.map(size => F64(size))
  plan
}

fn between(edit rng: random.Rng, low: F64, high: F64) -> F64 { low * (high / low).pow(rng.float()) }

fn zero_or_between(edit rng: random.Rng, low: F64, high: F64) -> F64 {
  if rng.below(6) == 0 { 0.0 } else { between(edit rng, low, high) }
}

fn random_microbes(edit rng: random.Rng) -> Microbes {
  best_c = between(edit rng, 25.0, 40.0)
  Microbes {
    max_growth_per_day: between(edit rng, 0.1, 5.0),
    half_saturation_g_per_l: between(edit rng, 0.02, 30.0),
    decay_per_day: zero_or_between(edit rng, 0.002, 0.1),
    cell_yield: between(edit rng, 0.01, 0.6),
    best_c,
    theta: 1.0 + zero_or_between(edit rng, 0.02, 0.15),
    lethal_c: best_c + between(edit rng, 4.0, 25.0),
  }
}

// A plan in which every figure varies. None but 0 is round, so its tanks aren't at tipping points.
pub fn random_plan(seed: Int) -> Plan {
  var rng = random.new(seed), temperatures_c = List<Celsius>(), tank_sizes_m3 = List<Positive>()
  coldest = between(edit rng, 5.0, 30.0)
  hottest = between(edit rng, 30.0, 50.0)
  for _ in 0..12 { temperatures_c.push(between(edit rng, coldest, hottest)) }
  for _ in 0..=rng.below(4) { tank_sizes_m3.push(between(edit rng, 1.0, 200.0)) }
  Plan {
    feed: Feed {
      dung_kg_per_day: :all_year(between(edit rng, 30.0, 1500.0)),
      water_litres_per_kg: zero_or_between(edit rng, 0.2, 5.0),
      degradable_g_per_kg: zero_or_between(edit rng, 10.0, 300.0),
      acids_g_per_kg: zero_or_between(edit rng, 0.5, 40.0),
    },
    temperatures_c,
    tank_sizes_m3,
    wash_water: WashWater {
      litres_per_day: :all_year(between(edit rng, 10.0, 1000.0)),
      hot_c: between(edit rng, 30.0, 95.0),
      burner_efficiency: between(edit rng, 0.2, 1.0),
    },
    acid_formers: random_microbes(edit rng),
    methane_formers: random_microbes(edit rng),
    acid_inhibition_g_per_l: between(edit rng, 0.3, 100.0),
  }
}

// The same plan, but with its own dung and washing in each month.
pub fn random_seasonal_plan(seed: Int) -> Plan {
  var rng = random.new(~seed), plan = random_plan(seed)
  var dung = List<Positive>(), litres = List<Positive>()
  for month in Month.all {
    dung.push(plan.dung_kg_per_day(month) * between(edit rng, 0.5, 2.0))
    litres.push(plan.wash_litres_per_day(month) * between(edit rng, 0.5, 2.0))
  }

  plan.feed.dung_kg_per_day = :by_month(dung)
  plan.wash_water.litres_per_day = :by_month(litres)
  plan
}

// The seasonal plan, with a gas factor too.
pub fn random_corrected_plan(seed: Int) -> Plan {
  var rng = random.new(seed ^ 1)
  Plan { ..random_seasonal_plan(seed), gas_factor: between(edit rng, 0.5, 2.0) }
}

type Zeros = Int where 0 <= it <= 40

// A 10 m³ tank at 35 °C that is fed just enough to stop it working, on a round number of kilograms.
// One population's best growth exactly matches its losses there.
pub data TippingTank {
  loses_acid_formers: Bool,  // Otherwise it's the methane formers that can't keep up.
  dung: Level,
  food: Level,
  decay: Level?,
  inhibition: Level,
  half_saturation: Level,
  half_saturation_zeros: Zeros,  // Rounding matters more as this constant shrinks.
}

pub fn TippingTank.plan(self) -> Plan {
  var plan = Plan { ..village(), temperatures_c: List.filled(12, 35.0), tank_sizes_m3: [10.0] }
  supply = F64(@food) / 2.0
  plan.feed = Feed {
    dung_kg_per_day: :all_year(F64(@dung * 20)),
    water_litres_per_kg: 0.0,
    degradable_g_per_kg: if @loses_acid_formers { supply } else { 0.0 },
    acids_g_per_kg: if @loses_acid_formers { 0.0 } else { supply },
  }

  half = F64(@half_saturation) / (10.0).powi(@half_saturation_zeros)
  decay = F64(@decay else 0) / 100.0
  loss = plan.dung_kg_per_day(:january) / 10_000.0 + decay
  microbes = Microbes {
    ..plan.methane_formers,
    half_saturation_g_per_l: half,
    decay_per_day: decay,
  }

  if @loses_acid_formers {
    plan.acid_formers = Microbes { ..microbes, max_growth_per_day: loss * (1.0 + half / supply) }

    // These live on the last trace of acid.
    plan.methane_formers.half_saturation_g_per_l = 1e-30
  } else {
    inhibition = F64(@inhibition)
    food = min(supply, (half * inhibition).sqrt())
    plan.acid_inhibition_g_per_l = inhibition
    plan.methane_formers = Microbes {
      ..microbes,
      max_growth_per_day: loss * (1.0 + half / food + food / inhibition),
    }
  }

  plan
}
