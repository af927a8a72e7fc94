fn running_from(time: F64) -> Lead {
  var lead = Lead(0.0)
  lead.run(time)
  lead
}

test "the lead waits for a press, even through a pause" {
  var lead = Lead(0.0)
  lead.pause(5000.0)
  expect lead.phase == :waiting and lead.left_at(60000.0) == 3000 and not lead.has_run_out(60000.0)
}

test "it runs out just after three seconds, however long the page has been open" {
  start = each(0.0, 1234.5, 3.0e10)
  lead = running_from(start)
  expect lead.left_at(start - 10.0) == 3000 and lead.left_at(start + 400.0) == 2600
  expect lead.left_at(start + 3000.0) == 0 and not lead.has_run_out(start + 3000.4)
  expect lead.left_at(start + 9000.0) == 0 and lead.has_run_out(start + 3000.6)
}

test "a pause keeps what was left, but doesn't bring back a lead that has run out" {
  (paused_at, is_out) = each((3000.0, false), (3001.0, true))
  var lead = running_from(0.0)
  lead.pause(paused_at)
  lead.run(60000.0)
  expect lead.has_run_out(60000.0) == is_out
}

test "humps add to it up to three seconds, and the last one stops it" {
  var lead = running_from(0.0)
  lead.run(2000.0)
  lead.add(1600, is_last: false)
  expect lead.left_at(2100.0) == 2500
  lead.add(1600, is_last: true)
  expect lead.left_at(60000.0) == 3000
}
