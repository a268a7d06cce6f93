// Plans that the tests of several modules share.
import ./plan { Feed, Microbes, Plan, parse_plan }

const village_bytes: [u8] = embed "../examples/village.json"

pub fn village_json() -> Text { village_bytes.utf8_lossy() }

pub fn village() -> Plan {
  parse_plan(village_bytes) catch e { panic("the example is invalid: {e}") }
}

type Level = Int where 1 <= it <= 40
type Degrees = Int where 10 <= it <= 48

// A village unlike the example, but whose figures could be real.
pub data Variation {
  dung: Level,
  water: Level,
  strength: Level,
  acid_growth: Level,
  methane_growth: Level,
  inhibition: Level,
  wash_water: Level,
  temperatures: [Degrees; 12],
  is_mild: Bool,  // Twelve random months are seldom all good ones.
  tank: Level,
  other_tanks: [Level; 3],
}

pub fn Variation.plan(self) -> Plan {
  var plan = village()
  plan.feed = Feed {
    dung_kg_per_day: F64(@dung * 20),
    water_litres_per_kg: F64(@water - 1) / 10.0,
    degradable_g_per_kg: F64(@strength * 5),
    acids_g_per_kg: F64(@strength % 7),
  }

  plan.acid_formers = Microbes { ..plan.acid_formers, max_growth_per_day: F64(@acid_growth) / 10.0 }
  plan.methane_formers = Microbes {
    ..plan.methane_formers,
    max_growth_per_day: F64(@methane_growth + 3) / 20.0,
  }

  plan.acid_inhibition_g_per_l = F64(@inhibition)
  plan.wash_water.litres_per_day = F64(@wash_water * 10)
  plan.temperatures_c =
    @temperatures.map(degrees => F64(if @is_mild { 25 + degrees / 4 } else { degrees }))
  plan.tank_sizes_m3 = [F64(@tank)] + @other_tanks.map(size => F64(size))
  plan
}
