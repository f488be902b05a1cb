// Counts how batches of trials ended. Common results are counted a vector at a time, on pages, and
// the rest one by one, by a counter if they have one, and otherwise in the tally.
part proofs/histogram

import masks { Lane16 }
import ./lanes { Lanes }
import ./pages { Page, page_size }
import ./rows { Group, Mask, Row, group_count }
import ./tally { Entry, Tally }
import ./trial { Ending, Stop }
import ./vectors { Picks, Vector, width }

// The pages and counters are emptied and chosen again after at most this many batches.
const max_period = 1024

const counter_count = 1024

// A result's counter is at its low bits. An unused one has a result that doesn't belong there.
data Counter { result: i32, count: u32 = 0 }

inline fn counter_for(result: i32) -> Size { Int(result) & (counter_count - 1) }

pub type Histogram {
  counts: Counts = Counts {},
  period: Size = 1,   // It doubles, as more is known about the results.
  batches: Size = 0,  // in this period
}
  // So no page overflows.
  claim @batches < @period <= max_period
  claim every page in @counts.pages { page.batches <= @batches }

type Counts {
  tally: Tally = Tally(),
  pages: List<Page> = [],
  counters: List<Counter> = List.filled_by(counter_count, at => Counter { result: i32(at + 1) }),
} where counters.size == counter_count

pub spec fn Histogram.count_of(self, ending: Ending) -> Int { @counts.count_of(ending) }

spec fn Counts.count_of(self, ending: Ending) -> Int {
  @tally.count_of(ending) + on_pages(@pages, ending) + in_counters(@counters, ending)
}

spec fn on_pages(all: [Page], ending: Ending) -> Int {
  if ending is :finished(value) { all.sum(page => page.count_of(value)) } else { 0 }
}

spec fn in_counters(counters: [Counter], ending: Ending) -> Int {
  counters.sum(counter => if ending == :finished(counter.result) { Int(counter.count) } else { 0 })
}

// How many of the selected lanes have an ending, if they've all finished.
spec fn finishing(mask: Mask, results: Row, ending: Ending) -> Int {
  if ending is :finished(value) { rows.showing(mask, results, value) } else { 0 }
}

pub fn Histogram.new() -> Histogram {
  claim every ending: Ending { result.count_of(ending) == 0 }

  Histogram {}
}

// Counts the trials that have just ended.
pub simd fn Histogram.add(edit self, lanes: Lanes, results: Row) {
  // Each counts once, for the ending that its lane has and for no other.
  claim every ending: Ending {
    @count_of(ending) == (old self).count_of(ending) + lanes.count_of(ending, results)
  }

  var left = lanes.finished
  add_to_pages(edit @counts.pages, results, edit left)
  add_singly(edit @counts.counters, edit @counts.tally, lanes, results, left)
  add_stopped(edit @counts.tally, lanes)

  @batches += 1
  if @batches == @period {
    @counts.begin_period(lanes.earliest(lanes.running))
    (@batches, @period) = (0, min(2 * @period, max_period))
  }
}

pub fn Histogram.into_tally(take self) -> Tally {
  claim every ending: Ending { result.count_of(ending) == @count_of(ending) }

  var counts = take @counts
  counts.flush()
  take counts.tally
}

inline fn add_to_pages(edit all: [Page], results: Row, edit left: Mask) {
  proved require every page in all { page.batches < pages.max_batches }
  claim every at, page in all { page.batches == (old all)[at].batches + 1 }
  claim every ending: Ending {
    on_pages(all, ending) + finishing(left, results, ending)
      == on_pages(old all, ending) + finishing(old left, results, ending)
  }

  for at in 0..all.size { all[at].add(results, edit left) }
}

// This walks the groups itself, since its invariant has to say which of them are left.
inline fn add_singly(
  edit counters: [Counter],
  edit counts: Tally,
  lanes: Lanes,
  results: Row,
  mask: Mask,
) {
  require counters.size == counter_count
  claim every ending: Ending {
    counts.count_of(ending) + in_counters(counters, ending)
      == (old counts).count_of(ending)
        + in_counters(old counters, ending)
        + finishing(mask, results, ending)
  }

  var groups = rows.groups(mask)
  proof all_groups(groups, mask, results)
  while groups != 0 {
    invariant every ending: Ending {
      counts.count_of(ending)
          + in_counters(counters, ending)
          + in_groups(groups, mask, results, ending)
        == (old counts).count_of(ending)
          + in_counters(old counters, ending)
          + finishing(mask, results, ending)
    }

    group: Group = groups.trailing_zeros()
    proof first_group(groups, group, mask, results)
    groups &= groups - 1
    add_group(edit counters, edit counts, lanes, group, results[group], mask[group])
  }
}

inline fn add_group(
  edit counters: [Counter],
  edit counts: Tally,
  lanes: Lanes,
  group: Group,
  results: Vector,
  picks: Picks,
) {
  require counters.size == counter_count
  claim every ending: Ending {
    counts.count_of(ending) + in_counters(counters, ending)
      == (old counts).count_of(ending)
        + in_counters(old counters, ending)
        + in_lanes(picks, results, ending)
  }

  var left = picks
  while left != 0 {
    invariant every ending: Ending {
      counts.count_of(ending) + in_counters(counters, ending) + in_lanes(left, results, ending)
        == (old counts).count_of(ending)
          + in_counters(old counters, ending)
          + in_lanes(picks, results, ending)
    }

    lane: Lane16 = left.trailing_zeros()
    proof first_lane(left, lane, results)
    left &= left - 1

    value = results[lane]
    edit counter = counters[counter_for(value)]
    if counter.result == value {
      counter.count += 1
    } else {
      first_trial = lanes.trial(group * width + lane)
      counts.add(Entry { ending: :finished(value), count: 1, first_trial })
    }
  }

  proof no_lanes(results)
}

inline fn add_stopped(edit counts: Tally, lanes: Lanes) {
  claim every ending: Ending {
    counts.count_of(ending)
      == (old counts).count_of(ending)
        + if ending is :stopped(stop) { lanes.stopped_by(stop) } else { 0 }
  }

  for index, stopped in lanes.stopped {
    invariant every ending: Ending {
      counts.count_of(ending)
        == (old counts).count_of(ending)
          + if ending is :stopped(stop) and Int(stop) < index { lanes.stopped_by(stop) } else { 0 }
    }

    if not rows.has_any(stopped) { continue }
    counts.add(Entry {
      ending: :stopped(Stop.all[index]),
      count: rows.count(stopped),
      first_trial: lanes.earliest(stopped),
    })
  }
}

// Moves the counts from the pages and counters to the tally.
simd fn Counts.flush(edit self) {
  claim every page in @pages { page.batches == 0 }
  claim every counter in @counters { counter.count == 0 }
  claim every ending: Ending {
    @tally.count_of(ending) == (old self).count_of(ending) and on_pages(@pages, ending) == 0
  }

  flush_pages(edit @pages, edit @tally)
  flush_counters(edit @counters, edit @tally)
}

inline fn flush_pages(edit all: [Page], edit counts: Tally) {
  claim every page in all { page.batches == 0 }
  claim every ending: Ending {
    counts.count_of(ending) == (old counts).count_of(ending) + on_pages(old all, ending)
      and on_pages(all, ending) == 0
  }

  for at, page in all {
    invariant every ending: Ending {
      counts.count_of(ending) == (old counts).count_of(ending) + on_pages(all[..at], ending)
    }

    add_page(edit counts, page)
  }

  for at, edit page in all {
    invariant every i in 0..at {
      all[i].batches == 0 and every value: i32 { all[i].count_of(value) == 0 }
    }

    page.clear()
  }
}

inline fn add_page(edit counts: Tally, page: Page) {
  claim every ending: Ending {
    counts.count_of(ending)
      == (old counts).count_of(ending)
        + if ending is :finished(value) { page.count_of(value) } else { 0 }
  }

  for offset in 0..page_size {
    invariant every ending: Ending {
      counts.count_of(ending)
        == (old counts).count_of(ending)
          + if ending is :finished(value) and page.offset_of(value) < offset {
            page.count_of(value)
          } else {
            0
          }
    }

    count = page.count_at(offset)
    if count > 0 { add_known(edit counts, page.base + i32(offset), count) }
  }
}

inline fn flush_counters(edit counters: [Counter], edit counts: Tally) {
  claim every counter in counters { counter.count == 0 }
  claim every ending: Ending {
    counts.count_of(ending) == (old counts).count_of(ending) + in_counters(old counters, ending)
  }

  for edit counter in counters {
    if counter.count > 0 {
      add_known(edit counts, counter.result, replace(edit counter.count, 0))
    }
  }
}

// Pages and counters only have results whose first trial is in the tally, and this leaves that
// alone.
fn add_known(edit counts: Tally, value: i32, count: Int) {
  claim every ending: Ending {
    counts.count_of(ending)
      == (old counts).count_of(ending) + if ending == :finished(value) { count } else { 0 }
  }

  counts.add(Entry { ending: :finished(value), count, first_trial: trial.max_trials })
}

// With more endings than this, looking through them in each period would cost more than it saved.
const max_endings_to_search = 4096

// Every trial before `uncounted` has been counted.
fn Counts.begin_period(edit self, uncounted: Int) {
  claim every page in @pages { page.batches == 0 }
  claim every ending: Ending { @count_of(ending) == (old self).count_of(ending) }

  @flush()
  if @tally.entries.size > max_endings_to_search { return }

  var known = List<Known>()
  for entry in @tally.entries {
    if entry.ending is :finished(result) and entry.first_trial < uncounted {
      known.push(Known { result, count: entry.count })
    }
  }

  // Of two results that want a counter, the commoner gets it. Rare ones would only make it hard for
  // the processor to guess whether a result has one.
  known.sort_by(each => each.count)
  for each in known {
    if each.count >= 5 { @counters[counter_for(each.result)].result = each.result }
  }

  known.sort_by(each => each.result)
  @pages = choose_pages(known, @tally.trials)
}

data Known { result: i32, count: Int }

// Covers the most common results first. A page costs about as much as counting 2% of the trials
// one by one.
fn choose_pages(take sorted: List<Known>, trials: Int) -> List<Page> {
  claim every page in result {
    page.batches == 0 and every value: i32 { page.count_of(value) == 0 }
  }

  var left = sorted, chosen = List<Page>()
  loop {
    var best = (0, 0), most = 0, end = 0, count = 0
    for start, first in left {
      while end < left.size and Int(left[end].result) - first.result < page_size {
        count += left[end].count
        end += 1
      }

      if count > most { (best, most) = ((start, end), count) }
      count -= first.count
    }

    if most * 50 <= trials { return chosen }

    base = left[best.0].result
    var counted = u32(0)
    for each in left[best.0..best.1] { counted |= u32(1) << Int(each.result - base) }
    chosen.push(Page(base, counted))
    left.remove_range(best.0, best.1)
  }
}
