import ./samples { energies_at }

fn forecast_of_three() -> (Forecast, Plan, List<Shares>) {
  pairs = samples.three_pairs()
  strands = Strands(pairs, energies_at(70.0))
  plan = Plan(pairs.map(pair => pair.stretch), 2)
  expect plan.tube_of == [0, 1, 0]

  shares = Tube(strands, [0, 2]).shares()
  (Forecast(strands, 3), plan, shares[..2] + Tube(strands, [1]).shares() + shares[2..])
}

test "it expects a gain from parting primers that cling, and from nothing else" {
  (forecast, plan, all_shares) = forecast_of_three()
  expect forecast.expects_gain(plan, Swap { one: 0, other: 1, movers: [0] }, all_shares)
  expect forecast.expects_gain(plan, Swap { one: 0, other: 1, movers: [1, 2] }, all_shares)
  expect not forecast.expects_gain(plan, Swap { one: 0, other: 1, movers: [1] }, all_shares)
  expect not forecast.expects_gain(plan, Swap { one: 0, other: 1, movers: [0, 2] }, all_shares)
}

test "it gives up on a pair that's often wrong, but only once it has been wrong a lot" {
  var (forecast, plan, all_shares) = forecast_of_three()
  (blamed, other) = (Swap { one: 0, other: 1, movers: [0] }, Swap { one: 0, other: 1, movers: [2] })
  for _ in 0..3 * max_misses { forecast.count_miss(blamed) }
  expect forecast.expects_gain(plan, blamed, all_shares)

  forecast.count_miss(blamed)
  expect not forecast.expects_gain(plan, blamed, all_shares)
  for _ in 0..max_misses {
    expect forecast.expects_gain(plan, other, all_shares)
    forecast.count_miss(other)
  }

  expect not forecast.expects_gain(plan, other, all_shares)
}
