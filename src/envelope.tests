expect lower_envelope([0, 99, 99, 99, 99, 0]) == [0, 1, 4, 4, 1, 0]
expect lower_envelope([9, 2, 9, 9, 5]) == [3, 2, 3, 6, 5]

test "the envelope is what trying every site gives" (costs: List<u8>) {
  lowest = lower_envelope(costs.map(cost => u32(cost)))
  expect lowest.size == costs.size
  for at, value in lowest {
    sums = List.filled_by(costs.size, site => Int(costs[site]) + (at - site).pow(2))
    expect sums.min() == Int(value)
  }
}
