const timing = Timing {}

// A gauge that has had a reading every five seconds, from time zero.
fn gauge_of(count: Int, level: fn(Int) -> Int) -> Gauge {
  var gauge = Gauge.new(0s)
  for i in 0..count {
    gauge.add(Reading { litres: level(i), taken: 5s * i }, timing)
  }

  gauge
}

test "a steady fall is measured once the readings cover half of a check" {
  expect gauge_of(18, i => 5000 - i).drift is none
  expect gauge_of(19, i => 5000 - i).drift == -720
}

test "a wild reading doesn't change the rate" {
  wild = each(0..36)
  expect gauge_of(36, i => if i == wild { each(0, 65535) } else { 5000 + 10 * i }).drift == 7200
}

test "a few readings after a gap are measured across it" {
  var gauge = Gauge.new(0s)
  for (litres, taken) in [(5000, 0s), (5000, 170s), (5020, 175s), (5020, 180s)] {
    gauge.add(Reading { litres, taken }, timing)
  }

  expect gauge.drift == 20 * 3600 / 175
}

test "whichever readings are missed, one coarse step is a fifth of a pump's flow at most" (
  rounds: List<u8>,
  steps_at: u8,
) {
  var gauge = Gauge.new(0s)
  for round in rounds.sorted() {
    gauge.add(
      Reading { litres: if round < steps_at { 0 } else { 20 }, taken: 5s * Int(round) },
      timing,
    )
    expect (gauge.drift else 0) <= 12_000 / 5
  }
}

test "a reading is stale at thirty seconds" {
  gauge = gauge_of(1, _ => 70)
  expect gauge.fresh(29999ms, timing)?.litres == 70
  expect gauge.fresh(30s, timing) is none
  expect Gauge.new(0s).fresh(0s, timing) is none
}

test "the drift leaves out what a pump did" {
  var gauge = gauge_of(36, i => 5000 - i)
  gauge.disturb_until(5s * 72)
  for i in 36..72 {
    gauge.add(Reading { litres: 20 * i + 4245, taken: 5s * i }, timing)
  }

  expect gauge.drift == -720
  for i in 72..100 {
    gauge.add(Reading { litres: 5800 - 2 * i, taken: 5s * i }, timing)
  }

  expect gauge.drift == -1440
}

test "a climb is measured until the level stands still" {
  gauge = gauge_of(42, i => min(4800 + 10 * i, 5000))
  expect gauge.climb_since(0s, 20, timing) == 7200
}

test "a fall is measured until the vessel is empty" {
  expect gauge_of(42, i => max(200 - 10 * i, 0)).fall_since(0s, 20, timing) == -7200
  expect gauge_of(42, i => 900 - 10 * i).fall_since(0s, 20, timing) is none
  expect gauge_of(42, _ => 0).fall_since(0s, 20, timing) is none
}

test "a sensor's wobble, or one wild reading, is no climb" {
  wild = each(0..42)
  gauge = gauge_of(42, i => if i == wild { each(0, 65535) } else { 5000 + 20 * (i / 7 % 2) })
  expect gauge.climb_since(0s, 20, timing) is none
}

test "old readings are dropped" { expect gauge_of(1000, _ => 1).readings.size == 181 }

test "readings in any order and of any size are safe" (readings: List<(Litres, u32)>) {
  var gauge = Gauge.new(0s)
  for (litres, ms) in readings { gauge.add(Reading { litres, taken: 1ms * Int(ms) }, timing) }
  expect gauge.latest()?.taken == readings.map(((_, ms)) => 1ms * Int(ms)).max()
}

test "the largest jump in the shortest time is safe" {
  var gauge = Gauge.new(0s)
  for (litres, taken) in [(0, 0s), (100_000_000, 1us), (0, 2m)] {
    gauge.add(Reading { litres, taken }, timing)
  }

  expect gauge.drift is not none
}
