test nearest {
  0.0            => 0
  0.00004        => 0
  0.00006        => 1
  0.4321         => 4321
  0.99996        => 10_000
  1.000000000001 => 10_000
}

test percent {
  0      => "0.00%"
  7      => "0.07%"
  4320   => "43.20%"
  10_000 => "100.00%"
}

test "all odds read back exactly from their text" {
  for chance in 0..=10_000 {
    (whole, some(fraction)) = percent(chance).trim_suffix("%").cut('.') else panic("no point")
    expect fraction.size == 2 and "{whole}{fraction}".to_int() == chance
  }
}

test "exactly as many tickets win as the odds say" {
  chance = each(0, 1, 4321, 9999, 10_000)
  var wins = 0
  for ticket in 0..10_000 {
    Random.below.answer_next(ticket)
    if draw(chance) { wins += 1 }
  }

  expect wins == chance
}
