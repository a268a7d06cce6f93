// What could stop a tank that works in every month of the plan.
import ./digester { Conditions }
import ./outcome { find_outcome }
import ./plan { Celsius, Plan }

// The rule of thumb is a quarter. Rounding two decimals that are exactly that far apart can put
// their ratio one float above 1.25.
pub fn is_sudden_rise(before_kg: F64, after_kg: F64) -> Bool {
  after_kg / before_kg > 1.25 + F64.epsilon()
}

fn is_stopped_at(plan: Plan, conditions: Conditions, temperature_c: Celsius) -> Bool {
  find_outcome(plan, Conditions { ..conditions, temperature_c }) is :sour | :washed_out
}

pub fn is_stopped_by_a_degree(plan: Plan, conditions: Conditions) -> Bool {
  is_stopped_at(plan, conditions, max(conditions.temperature_c - 1.0, 0.0))
    or is_stopped_at(plan, conditions, min(conditions.temperature_c + 1.0, 100.0))
}
