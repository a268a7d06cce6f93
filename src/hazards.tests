type Grams = Int where 1 <= it <= 100_000_000

test "a rise of exactly a quarter isn't sudden, and a gram more is" (quarter: Grams) {
  before_kg = F64(4 * quarter) / 1000.0
  expect not is_sudden_rise(before_kg, F64(5 * quarter) / 1000.0)
  expect is_sudden_rise(before_kg, F64(5 * quarter + 1) / 1000.0)
}

test "rounding neither makes a sudden rise nor hides one" {
  expect not is_sudden_rise(100.32, 125.4)
  expect is_sudden_rise(160.0, 200.000000000001)
  expect is_sudden_rise(5e-324, each(1e-323, 1.7e308))
}

test "a feed that stays or falls is no rise" {
  expect not is_sudden_rise(each(200.0, 1.7e308), each(5e-324, 100.0, 200.0))
}
