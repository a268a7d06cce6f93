// What could stop a tank that works in every month of the plan.

// The rule of thumb is a quarter. Rounding two decimals that are exactly that far apart can put
// their ratio one float above 1.25.
pub fn is_sudden_rise(before_kg: F64, after_kg: F64) -> Bool {
  after_kg / before_kg > 1.25 + F64.epsilon()
}
