test "agrees with the Wood Handbook's table, which is printed to a tenth of a percent" {
  (percent, listed) = each((0, 0), (10, 2500), (30, 6200), (50, 9200), (65, 12_000), (90, 20_500))
  expect (settled_moisture(Humidity(percent * 10)) - listed).abs() <= 50
}

test "damper air always leaves more water in the wood" {
  for humidity in 0..1000 {
    expect settled_moisture(Humidity(humidity)) < settled_moisture(Humidity(humidity + 1))
  }
}
