// Growth matches the losses of 0.25 a day on 2 g/L of food.
const monod = Stage {
  flush_rate: 0.125,
  supply: 10.0,
  max_growth: 0.75,
  half_saturation: 4.0,
  inhibition: none,
  decay: 0.125,
  cell_yield: 0.25,
}

// Growth matches the losses on 1 g/L and on 16 g/L, and peaks at 0.4375 a day on 4 g/L.
const haldane = Stage { ..monod, supply: 20.0, max_growth: 1.3125, inhibition: 4.0 }

fn has_states(stage: Stage, expected: [(F64, F64)]) -> Bool {
  states = stage.steady_states()
  if states.size != expected.size { return false }
  for i, (food, cells) in expected {
    if (states[i].food - food).abs() > 1e-12 or (states[i].cells - cells).abs() > 1e-12 {
      return false
    }
  }

  true
}

test "steady states that were worked out by hand" {
  expect has_states(monod, [(2.0, 1.0), (10.0, 0.0)])
  expect has_states(haldane, [(1.0, 2.375), (16.0, 0.5), (20.0, 0.0)])
}

test "microbes can't live on more food than they are given" {
  expect has_states(Stage { ..haldane, supply: 9.0 }, [(1.0, 1.0), (9.0, 0.0)])
  expect has_states(Stage { ..haldane, supply: 0.5 }, [(0.5, 0.0)])
  expect has_states(Stage { ..monod, supply: 0.0 }, [(0.0, 0.0)])
}

test "microbes that are flushed out faster than they can grow are gone" {
  expect has_states(Stage { ..monod, flush_rate: 0.625 }, [(10.0, 0.0)])
  expect has_states(Stage { ..haldane, flush_rate: 0.32 }, [(20.0, 0.0)])
}

test "the two living states merge at the peak of growth" {
  expect has_states(Stage { ..haldane, flush_rate: 0.4375, decay: 0.0 }, [(4.0, 4.0), (20.0, 0.0)])
}

test "the balance check rejects states that aren't steady" {
  expect monod.is_balanced(State { food: 2.0, cells: 1.0 })
  expect not monod.is_balanced(State { food: 2.0, cells: 1.001 })
  expect not monod.is_balanced(State { food: 9.0, cells: 0.0 })
  expect not monod.is_balanced(State { food: 4.0, cells: 0.5 })  // Only the food is steady.
  expect not monod.is_balanced(State { food: each(F64.nan(), F64.infinity()), cells: 0.0 })
}

test "a state that solves the equations with negative cells isn't balanced" {
  starved = Stage { ..monod, supply: 1.0 }
  expect not starved.is_balanced(State { food: 2.0, cells: -0.125 })
  expect starved.stability(State { food: 2.0, cells: -0.125 }) == :undecided
}

type Level = Int where 1 <= it <= 100

data Sample { flush: Level, supply: Level, growth: Level, half: Level, inhibition: Level? }

fn Sample.stage(self) -> Stage {
  Stage {
    flush_rate: F64(@flush) / 400.0,
    supply: F64(@supply) / 2.0,
    max_growth: F64(@growth) / 50.0,
    half_saturation: F64(@half) / 10.0,
    inhibition: @inhibition.map(level => F64(level) / 5.0),
    decay: 0.02,
    cell_yield: 0.1,
  }
}

test "every steady state is balanced" (sample: Sample) {
  stage = sample.stage()
  expect stage.steady_states().all(state => stage.is_balanced(state))
}

fn stabilities(stage: Stage) -> List<Stability> {
  stage.steady_states().map(state => stage.stability(state))
}

test "an empty tank is stable only if a few microbes couldn't grow in it" {
  expect stabilities(monod) == [:stable, :unstable]
  expect stabilities(Stage { ..monod, supply: 1.0 }) == [:stable]
}

test "an unstable state lies between a healthy tank and one that acid keeps empty" {
  expect stabilities(haldane) == [:stable, :unstable, :stable]
  expect stabilities(Stage { ..haldane, supply: 9.0 }) == [:stable, :unstable]
}

test "a state at a tipping point is undecided" {
  expect stabilities(Stage { ..monod, supply: 2.0 }) == [:undecided]
  expect stabilities(Stage { ..haldane, flush_rate: 0.3125 }) == [:undecided, :stable]
}

test "a state that isn't steady is undecided" {
  expect monod.stability(State { food: 2.0, cells: 1.5 }) == :undecided
}

// Nudges a state, follows the balances through time, and returns how many times further from the
// state the cells end up than they began. It shares no code with the solver.
fn drift_after_nudge(stage: Stage, start: State) -> F64 {
  nudge = 1e-7
  step = 0.02
  var food = start.food, cells = start.cells + nudge
  for _ in 0..200_000 {
    inhibited = food * food / (stage.inhibition else F64.infinity())
    growth = stage.max_growth * food / (stage.half_saturation + food + inhibited)
    food += step * (stage.flush_rate * (stage.supply - food) - growth * cells / stage.cell_yield)
    cells += step * (growth - stage.flush_rate - stage.decay) * cells
  }

  (cells - start.cells).abs() / nudge
}

test "a nudge dies away from a stable state, and grows from an unstable one" {
  stage = Stage {
    ..haldane,
    flush_rate: each(0.02, 0.1, 0.3, 0.7),
    supply: each(0.3, 3.0, 30.0),
    inhibition: each(none, 0.7, 4.0),
    decay: each(0.0, 0.05),
  }

  for state in stage.steady_states() {
    drift = drift_after_nudge(stage, state)
    expect drift < 0.1 or drift > 10.0
    expect stage.stability(state) == if drift < 1.0 { :stable } else { :unstable }
  }
}
