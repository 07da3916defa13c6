fn ways(first_year: Harm, whole_stay: Harm) -> List<Way> {
  Way.all.filter(way => Change { position: 0, first_year, whole_stay }.is_worse_in(way))
}

test "strain only counts if it rises and ends above 80%" {
  expect ways(Harm { tension: 80 }, Harm { tension: 81 }) == [:strain]
  expect ways(Harm { tension: 10 }, Harm { tension: 80 }) == []
  expect ways(Harm { tension: 150 }, Harm { tension: 150 }) == []
}

test "binding only counts if it's new" {
  expect ways(Harm {}, Harm { binds_on: 365 }) == [:binding]
  expect ways(Harm { binds_on: 0 }, Harm { binds_on: 0 }) == []
}
