// Returns every ending that a lane would be counted under.
pub fn endings(lanes: Lanes, results: Row, lane: Lane) -> List<Ending> {
  var found = Stop.all
    .filter(stop => rows.has(lanes.stopped[Int(stop)], lane))
    .map(stop => Ending.stopped(stop))
  if rows.has(lanes.finished, lane) { found.push(:finished(rows.get(results, lane))) }
  found
}

test "a lane that has ended waits, and keeps its ending" {
  var lanes = Lanes(Setup { loop_limit: 1 })
  lanes.begin(1, 3)
  everyone = lanes.active
  lanes.spend_pass(everyone)
  lanes.spend_pass(rows.first_lanes(everyone, 1))
  lanes.activate(rows.first_lanes(everyone, 2))
  lanes.finish()
  lanes.activate(everyone)
  lanes.stop(everyone, :overflow)

  results = [vectors.all(7); group_count]
  expect endings(lanes, results, 0) == [:stopped(:loop_limit)]
  expect endings(lanes, results, 1) == [:finished(7)]
  expect endings(lanes, results, 2) == [:stopped(:overflow)]
  expect lanes.active == nobody
}
