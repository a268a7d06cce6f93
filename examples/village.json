// A made-up collection point in central Gujarat. The figures are plausible, but none was measured.
// Concentrations are of chemical oxygen demand (COD).
{
  "feed": {
    "dung_kg_per_day": 200,       // or a list of twelve, from January
    "water_litres_per_kg": 1,     // the dilution
    "degradable_g_per_kg": 80,    // what acid formers can digest in a kilogram of dung
    "acids_g_per_kg": 4           // acids that are in it already
  },

  // January to December, for both the slurry and the cold water.
  "temperatures_c": [20, 23, 27, 31, 34, 33, 30, 29, 29, 28, 25, 21],

  "tank_sizes_m3": [2, 6, 8, 10, 14],

  "wash_water": {
    "litres_per_day": 300,        // or a list of twelve, from January
    "hot_c": 70,
    "burner_efficiency": 0.55     // the share of the gas's heat that reaches the water
  },

  "acid_formers": {
    "max_growth_per_day": 0.4,    // at best_c
    "half_saturation_g_per_l": 15,
    "decay_per_day": 0.02,
    "cell_yield": 0.1,            // the share of their food that becomes cells
    "best_c": 35,
    "theta": 1.07,                // growth is divided by this for each degree below best_c
    "lethal_c": 50                // above best_c, growth falls in a line to nothing here
  },

  "methane_formers": {
    "max_growth_per_day": 0.35,
    "half_saturation_g_per_l": 0.8,
    "decay_per_day": 0.01,
    "cell_yield": 0.05,
    "best_c": 35,
    "theta": 1.09,
    "lethal_c": 45
  },

  // If a nearby digester gives, say, 0.85 times the methane that the model gives for it, the line
  // below corrects every month's methane by as much, though never to more than the feed holds.
  // A meter reads biogas, which is only about 60% methane, so count just that share of its reading.
  // The factor is above 0 and at most 2. It's 1 if it's left out, as it is here.
  // "gas_factor": 0.85,

  // Haldane's constant. The lower it is, the more acid slows the methane formers.
  "acid_inhibition_g_per_l": 10
}
