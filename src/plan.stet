// The adviser's figures. Each one's range is checked as the plan is read.
import json { Json }
import ./plan_syntax { parse_commented_json }

pub type Positive = F64 where it > 0.0 and it.is_finite(), "must be above 0"
pub type NonNegative = F64 where it >= 0.0 and it.is_finite(), "can't be negative"
pub type Celsius = F64 where 0.0 <= it <= 100.0, "must be from 0 to 100, where water is liquid"
pub type Efficiency = F64 where 0.0 < it <= 1.0, "must be above 0 and at most 1"
pub type CellYield = F64 where 0.0 < it < 1.0, "must be above 0 and below 1"
pub type Theta = F64 where it >= 1.0 and it.is_finite(), "must be at least 1"
pub type GasFactor = F64 where 0.0 < it <= 2.0, "must be above 0 and at most 2"
pub type Temperatures = List<Celsius> where it.size == 12, "must list 12 months"
pub type TwelveFigures = List<Positive> where it.size == 12, "must list 12 months"
pub type TankSizes = List<Positive> where it.size > 0, "must list at least one size"

pub table Month | title: Str  | days: Int {
  january       | "January"   | 31
  february      | "February"  | 28
  march         | "March"     | 31
  april         | "April"     | 30
  may           | "May"       | 31
  june          | "June"      | 30
  july          | "July"      | 31
  august        | "August"    | 31
  september     | "September" | 30
  october       | "October"   | 31
  november      | "November"  | 30
  december      | "December"  | 31
}

pub fn Month.previous(self) -> Month {
  claim if self == :january { result == :december } else { Int(result) == Int(self) - 1 }

  Month.all[(Int(self) + 11) % 12]
}

// A plan gives this as one number, or as a list of twelve from January.
pub type Seasonal = all_year(Positive) | by_month(TwelveFigures)

pub Seasonal is Json { tag = :untagged }

fn Seasonal.in_month(self, month: Month) -> Positive {
  claim if self is :all_year(figure) { result == figure }
  claim if self is :by_month(figures) { result == figures[Int(month)] }

  match self {
    :all_year(figure) => figure
    :by_month(figures) => figures[Int(month)]
  }
}

pub data Feed {
  dung_kg_per_day: Seasonal,
  water_litres_per_kg: NonNegative,
  degradable_g_per_kg: NonNegative,
  acids_g_per_kg: NonNegative,
}

pub data WashWater { litres_per_day: Seasonal, hot_c: Celsius, burner_efficiency: Efficiency }

pub data Microbes {
  max_growth_per_day: Positive,
  half_saturation_g_per_l: Positive,
  decay_per_day: NonNegative,
  cell_yield: CellYield,
  best_c: Celsius,
  theta: Theta,
  lethal_c: Celsius,
} where best_c < lethal_c, "lethal_c must be above best_c"

pub data Plan is Json {
  feed: Feed,
  temperatures_c: Temperatures,
  tank_sizes_m3: TankSizes,
  wash_water: WashWater,
  acid_formers: Microbes,
  methane_formers: Microbes,
  acid_inhibition_g_per_l: Positive,
  gas_factor: GasFactor = 1.0,  // A nearby digester's methane (not its biogas) over the model's.
}

// Reads JSON that may have comments. A misspelled or missing figure is an error, since a default
// would be a guess that the adviser never sees. Only the gas factor may be left out.
pub fn parse_plan(source: [u8]) -> Plan {
  document = parse_commented_json(source)
  document.root().decode_strict<Plan>(accepts_non_finite: false)
}

pub fn Plan.temperature(self, month: Month) -> Celsius { @temperatures_c[Int(month)] }

pub fn Plan.dung_kg_per_day(self, month: Month) -> Positive {
  @feed.dung_kg_per_day.in_month(month)
}

pub fn Plan.wash_litres_per_day(self, month: Month) -> Positive {
  @wash_water.litres_per_day.in_month(month)
}

pub fn distinct_sizes(plan: Plan) -> List<F64> {
  claim every i in 0..result.size {
    every j in 0..i { result[j] < result[i] }
  }

  claim every size in plan.tank_sizes_m3 { result.has(size) }
  claim every size in result { plan.tank_sizes_m3.has(size) }

  var sizes = plan.tank_sizes_m3.sorted()
  sizes.dedup()
  sizes
}
