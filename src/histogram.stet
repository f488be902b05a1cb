// Counts how batches of trials ended. Common results are counted a vector at a time, on pages, and
// the rest one by one, in a slot if they have one, and otherwise in the tally.
import ./lanes { Lanes }
import ./rows { Mask, Row, group_count }
import ./tally { Entry, Tally }
import ./trial { Stop }
import ./vectors { Vector, xor, zero }

// A page counts the results from its base on, each in one bit of a lane.
const page_size = 32

// The pages and slots are emptied and chosen again after at most this many batches.
const max_period = 1024

// Enough binary digits for a lane's count in one period.
const digit_count = 16

expect max_period * group_count < 1 << digit_count

// Bit v of `digits[k]` is binary digit k of a count of the result `base + v`, and each lane has
// such a count. So adding a vector of results takes a few bit operations, whatever they are.
type Page {
  base: i32,
  counted: u32,  // a bit for each result that's counted here
  digits: Box<[Vector; digit_count]> = Box.of([zero; digit_count]),
}

const slot_count = 1024

// A result's slot is at its low bits. An unused one has a result that doesn't belong there.
data Slot { result: i32, count: u32 = 0 }

inline fn slot_for(result: i32) -> Size { Int(result) & (slot_count - 1) }

pub type Histogram {
  tally: Tally = Tally(),
  pages: List<Page> = [],
  slots: List<Slot> = List.filled_by(slot_count, at => Slot { result: i32(at + 1) }),
  period: Size = 1,   // It doubles, as more is known about the results.
  batches: Size = 0,  // in this period
}

pub fn Histogram.new() -> Histogram { Histogram {} }

// Counts the trials that have just ended.
pub simd fn Histogram.add(edit self, lanes: Lanes, results: Row) {
  var left = lanes.finished
  for edit page in @pages { page.add(results, edit left) }
  edit slots = @slots[..slot_count]
  rows.each_lane(left, lane => {
    result = rows.get(results, lane)
    edit slot = slots[slot_for(result)]
    if slot.result == result {
      slot.count += 1
    } else {
      @tally.add(Entry { ending: :finished(result), count: 1, first_trial: lanes.trial(lane) })
    }
  })

  for index, stopped in lanes.stopped {
    if not rows.has_any(stopped) { continue }
    @tally.add(Entry {
      ending: :stopped(Stop.all[index]),
      count: rows.count(stopped),
      first_trial: lanes.earliest(stopped),
    })
  }

  @batches += 1
  if @batches == @period { @begin_period(lanes.earliest(lanes.running)) }
}

pub fn Histogram.into_tally(take self) -> Tally {
  var histogram = take self
  histogram.flush()
  take histogram.tally
}

// Counts those of the selected results that belong here, and leaves the others selected.
simd fn Page.add(edit self, results: Row, edit left: Mask) {
  (base, counted) = (@base, @counted)
  var carries = rows.zeros
  for group in 0..group_count {
    picks = left[group]
    bits = vectors.masked(bits_for(results[group], base, counted), picks)
    left[group] = vectors.compare(:equal, picks, bits, zero)
    carries[group] = bits
  }

  // Each digit takes in the carries two at a time, and passes on half as many.
  for place in 0..digit_count {
    var digit = @digits[place]
    for pair in 0..group_count >> (place + 1) {
      carries[pair] = add_bits(edit digit, carries[2 * pair], carries[2 * pair + 1])
    }

    if group_count >> (place + 1) == 0 { carries[0] = add_bits(edit digit, carries[0], zero) }
    @digits[place] = digit
  }
}

inline fn bits_for(results: Vector, base: i32, counted: u32) -> Vector {
  vectors.of(lane => {
    offset = u32.wrap(results[lane] -% base)
    i32.wrap((if offset < page_size { u32(1) <<% Int(offset) } else { 0 }) & counted)
  })
}

// Adds two more bits to each bit of `digit`, and returns the carries.
inline fn add_bits(edit digit: Vector, a: Vector, b: Vector) -> Vector {
  carries = vectors.of(lane => (a[lane] & b[lane]) | (digit[lane] & (a[lane] | b[lane])))
  digit = xor(xor(digit, a), b)
  carries
}

// Moves the counts from the pages and slots to the tally.
simd fn Histogram.flush(edit self) {
  for edit page in @pages {
    for offset in 0..page_size {
      bit = i32.wrap(1 << offset)
      var count = 0
      for place, digit in page.digits {
        count += vectors.pick(lane => (digit[lane] & bit) != 0).count_ones() << place
      }

      if count > 0 { add_known(edit @tally, page.base + i32(offset), count) }
    }

    page.digits.fill(zero)
  }

  for edit slot in @slots {
    if slot.count > 0 {
      add_known(edit @tally, slot.result, replace(edit slot.count, 0))
    }
  }
}

// Pages and slots only have results whose first trial is in the tally, and this leaves that alone.
fn add_known(edit counts: Tally, result: i32, count: Int) {
  counts.add(Entry { ending: :finished(result), count, first_trial: trial.max_trials })
}

// With more endings than this, looking through them in each period would cost more than it saved.
const max_endings_to_search = 4096

// Every trial before `uncounted` has been counted.
fn Histogram.begin_period(edit self, uncounted: Int) {
  @flush()
  (@batches, @period) = (0, min(2 * @period, max_period))
  if @tally.entries.size > max_endings_to_search { return }

  var known = List<Known>()
  for entry in @tally.entries {
    if entry.ending is :finished(result) and entry.first_trial < uncounted {
      known.push(Known { result, count: entry.count })
    }
  }

  // Of two results that want a slot, the commoner gets it. Rare ones would only make it hard for
  // the processor to guess whether a result has one.
  known.sort_by(each => each.count)
  for each in known {
    if each.count >= 5 { @slots[slot_for(each.result)].result = each.result }
  }

  known.sort_by(each => each.result)
  @pages = choose_pages(known, @tally.trials)
}

data Known { result: i32, count: Int }

// Covers the most common results first. A page costs about as much as counting 2% of the trials
// one by one.
fn choose_pages(take sorted: List<Known>, trials: Int) -> List<Page> {
  var left = sorted, pages = List<Page>()
  loop {
    var best = (0, 0), most = 0, end = 0, count = 0
    for start, first in left {
      while end < left.size and Int(left[end].result) - first.result < page_size {
        count += left[end].count
        end += 1
      }

      if count > most { (best, most) = ((start, end), count) }
      count -= first.count
    }

    if most * 50 <= trials { return pages }

    var page = Page { base: left[best.0].result, counted: 0 }
    for each in left[best.0..best.1] { page.counted |= u32(1) << Int(each.result - page.base) }
    pages.push(page)
    left.remove_range(best.0, best.1)
  }
}
