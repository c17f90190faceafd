fn tower(litres: Litres, draw: Draw, can_be_filled: Bool = true) -> Tower {
  Tower { litres, full: 9000, draw, can_be_filled }
}

expect expected_draw(500, none) == 500
expect expected_draw(500, 30) == 500
expect expected_draw(500, -800) == 800

test "the cistern's water is shared, but a roof's isn't" {
  expect best_time([tower(1000, 500), tower(1000, 500)], 8000) == 10h
  expect best_time([tower(1000, 500), tower(90_000, 500)], 1000) == 4h
}

test "at worst, the other tanks are filled first" {
  towers = [tower(1000, 500), tower(1000, 500)]
  expect worst_time(towers, 8000) == 2h and worst_time(towers, 17_000) == 10h
  expect worst_time([tower(1000, 500)], 8000) == 18h
}

test "a tower that can't be filled has only its own water" {
  expect best_time([tower(1000, 500, can_be_filled: false), tower(1000, 500)], 8000) == 2h
}

// Whether every tower has water for this long. It counts in 3,600ths of a litre.
fn all_last(towers: [Tower], spare: Int, seconds: Int) -> Bool {
  var needed = 0
  for tower in towers {
    lack = tower.draw * seconds - tower.litres * 3600
    if lack > 0 and not tower.can_be_filled { return false }
    if lack > 0 { needed += lack }
  }

  needed <= spare * 3600
}

test "the best time can be reached, and not a second more" (
  drawn: List<(u16, u8, Bool)>,
  spare: u16,
) {
  towers =
    drawn.map(((litres, draw, is_open)) => tower(litres, Int(draw) + 1, is_open)) + [tower(9000, 3)]
  seconds = best_time(towers, spare).seconds()
  expect worst_time(towers, spare).seconds() <= seconds
  expect all_last(towers, spare, seconds) and not all_last(towers, spare, seconds + 1)
}
