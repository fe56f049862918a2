test "serial numbers spread evenly over every pair of homes, wherever they are in the tag" {
  shift = each(0, 8, 24, 32, 48)
  placement = Placement(4, seed: 0)
  var counts = Map<(Size, Size), Int>()
  for serial in 0..16_000 { counts.increment(placement.homes(u64(serial) << shift)) }

  // Each pair should get 1,000, with a standard deviation of 31.
  expect counts.size == 16
  expect counts.all((_, count) => 850 <= count <= 1150)
}

test "the next seed gives serial numbers unrelated homes" {
  homes = Set.of(List.filled_by(64, tag => Placement(1 << 17, seed: 0).homes(u64(tag))))
  for tag in 0..64 {
    expect not homes.has(Placement(1 << 17, seed: 1).homes(u64(tag)))
  }
}
