import ./samples { village }

test "a feed limit is rounded down" {
  expect limit_text(:sours_above(256.99)) == "256.9"
  expect limit_text(:sours_above(0.04)) == "0.0"
  expect limit_text(:washes_out_above(300.06)) == "300.0 (washes out)"
}

test "the warning names the month with the lowest limit, which may be a hot one" {
  var plan = village()
  plan.temperatures_c[4] = 44.0  // Growth is a tenth of its best: 5,000 × (0.0223544 - 0.01) kg.
  expect overfeeding_warning(plan, 10.0)
    == "More than 61.7 kg of dung a day would stop it in May. The plan feeds it 200 kg.\n"
}

test "the warning gives no figure if a month's limit is unknown" {
  expect overfeeding_warning(village(), 1e308) == "Its feed limit in January is unsolved.\n"
}
