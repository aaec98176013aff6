test "a pace can be followed for longer than its gain fits an i128" {
  longest = 1us * (1 << 60)
  expect Pace { surplus: -(1 << 93), per: 1us }.overspends(1 << 93, longest)
  expect not Pace { surplus: 1 << 93, per: 1us }.overspends(-(1 << 93), longest)
}
