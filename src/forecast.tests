import ./samples { energies_at }

test "it expects a gain from parting primers that cling, and from nothing else" {
  // Only p0/F and p2/F can bind each other.
  pairs = samples.pairs([
    ("CACCAACACCCAACACCAACCA", "AACCCCACAAACCACCCAAACC"),
    ("CCCACACAACCACAAACCCACA", "ACAACCCACCCCAAACACACCC"),
    ("GGTGTTGGGTGTTGGTGAAAAA", "CAAACACCCCACCAACCCACAC"),
  ])
  strands = Strands(pairs, energies_at(70.0))
  forecast = Forecast(strands, 3)
  plan = Plan(pairs.map(pair => pair.stretch), 2)
  expect plan.tube_of == [0, 1, 0]

  shares = Tube(strands, [0, 2]).shares()
  all_shares = shares[..2] + Tube(strands, [1]).shares() + shares[2..]
  expect forecast.expects_gain(plan, Swap { one: 0, other: 1, movers: [0] }, all_shares)
  expect forecast.expects_gain(plan, Swap { one: 0, other: 1, movers: [1, 2] }, all_shares)
  expect not forecast.expects_gain(plan, Swap { one: 0, other: 1, movers: [1] }, all_shares)
  expect not forecast.expects_gain(plan, Swap { one: 0, other: 1, movers: [0, 2] }, all_shares)
}
