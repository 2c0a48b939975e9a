import ./samples { energies_at }
import ./solving { all_shares }

fn forecast_of_three() -> (Forecast, Plan, List<Shares>) {
  pairs = samples.three_pairs()
  strands = Strands(pairs, energies_at(70.0))
  plan = Plan(pairs.map(pair => pair.stretch), 2)
  expect plan.tube_of == [0, 1, 0]

  (Forecast(strands, 3), plan, all_shares(strands, plan.tube_of))
}

test "it expects a gain from parting primers that cling, and from nothing else" {
  (forecast, plan, shares) = forecast_of_three()
  expect forecast.expects_gain(plan, Swap { one: 0, other: 1, movers: [0] }, shares)
  expect forecast.expects_gain(plan, Swap { one: 0, other: 1, movers: [1, 2] }, shares)
  expect not forecast.expects_gain(plan, Swap { one: 0, other: 1, movers: [1] }, shares)
  expect not forecast.expects_gain(plan, Swap { one: 0, other: 1, movers: [0, 2] }, shares)
}

test "it gives up on a pair that's often wrong, but only once it has been wrong a lot" {
  var (forecast, plan, shares) = forecast_of_three()
  (blamed, other) = (Swap { one: 0, other: 1, movers: [0] }, Swap { one: 0, other: 1, movers: [2] })
  for _ in 0..3 * tolerated_misses_per_pair { forecast.count_miss(blamed) }
  expect forecast.expects_gain(plan, blamed, shares)

  forecast.count_miss(blamed)
  expect not forecast.expects_gain(plan, blamed, shares)
  for _ in 0..misses_to_give_up {
    expect forecast.expects_gain(plan, other, shares)
    forecast.count_miss(other)
  }

  expect not forecast.expects_gain(plan, other, shares)
}
