fn finding(problem: Problem, subject: Str) -> Finding { Finding { problem, subject, evidence: "" } }

test "a pump that has used its starts waits for the oldest to expire" {
  var book = Ledger.new()
  for minute in [0, 10] {
    book.advance_to(1m * minute)
    book.record_start("P1", 2)
  }

  book.advance_to(62m)
  expect not book.may_start("P1", 2) and book.may_start("P2", 2)
  book.advance_to(62m + 1ms)
  expect book.may_start("P1", 2) and not book.may_start("P1", 1)
}

type Allowance = Int where 1 <= it <= 5

test "no hour has too many starts, across saves" (tries: List<(u8, Bool)>, allowed: Allowance) {
  var book = Ledger.new(), started = List<(Text, Duration)>(), now = 0s
  for (gap, is_first) in tries {
    pump = if is_first { "P1" } else { "P2" }
    now += 5s * Int(gap)
    book = json.decode_saved<Ledger>(json.encode(book))
    book.advance_to(now)
    if not book.may_start(pump, allowed) { continue }
    book.record_start(pump, allowed)
    started.push((pump, now))
  }

  for (pump, from) in started {
    expect started.count(((name, at)) => name == pump and from <= at <= from + 1h) <= allowed
  }
}

test "a faulty pump is out until each of its faults is cleared" {
  var book = Ledger.new()
  expect book.add_fault(finding(:weak_pump, "P1"), Moment.epoch())?.number == 1
  expect book.add_fault(finding(:weak_pump, "P1"), Moment.epoch()) is none
  expect book.add_fault(finding(:dry_running, "P1"), Moment.epoch())?.number == 2
  book.advance_to(9000h)
  expect not book.may_start("P1", 6) and book.may_start("P2", 6)
  expect book.clear(1) and not book.may_start("P1", 6)
  expect book.clear(2) and book.may_start("P1", 6)
}

test "clearing an old fault again leaves a new one listed" {
  var book = Ledger.new()
  _ = book.add_fault(finding(:weak_pump, "P1"), Moment.epoch())
  expect book.clear(1)
  _ = book.add_fault(finding(:weak_pump, "P1"), Moment.epoch())
  expect not book.clear(1) and book.is_out("P1")
}

test "a line's fault doesn't take out a pump of the same name" {
  var book = Ledger.new()
  _ = book.add_fault(finding(:burst_line, "1"), Moment.epoch())
  expect book.is_cut_off("1") and not book.is_out("1")
}
