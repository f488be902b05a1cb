// Several of these share a hint.
const endings: List<Ending> = [
  :finished(0),
  :finished(1024),
  :finished(-1024),
  :finished(512),
  :stopped(:loop_limit),
  :stopped(:overflow),
  :finished(-2147483648),
]

test "two merged tallies agree with a plain list" (picks: List<u8>, cut: u8) {
  seen = picks.map(pick => endings[pick % endings.size])
  var earlier = Tally(), later = Tally()
  for index, ending in seen {
    entry = Entry { ending, count: 1, first_trial: index + 1 }
    if index < cut { earlier.add(entry) } else { later.add(entry) }
  }

  earlier.merge(later)
  expect earlier.trials == seen.size
  expect earlier.entries.size == Set.of(seen).size
  for entry in earlier.entries {
    expect entry.count == seen.count(ending => ending == entry.ending)
    expect seen.find(entry.ending) == entry.first_trial - 1
  }
}
