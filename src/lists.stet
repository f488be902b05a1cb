// The lists of whole numbers that options take, such as 5,-2..1.

// A number that can be written in a procedure. The lowest i32's digits are too large.
pub type Whole = Int where -2_147_483_647 <= it <= 2_147_483_647

data Range { low: Whole, high: Whole } where low <= high

// A range can have billions of numbers, so it's only spelled out up to a limit.
pub type NumberList { ranges: List<Range> }

pub const how_to_write = "must be whole numbers within ±2,147,483,647 or rising ranges of them,"
  + " with commas between, such as 5,-2..1"

pub NumberList is Shown {
  fn text(self) -> Text { @ranges.map(range => "{range.low}..{range.high}").join(",") }
}

pub NumberList is FromText {
  misfit = how_to_write

  fn read(text: Str) -> NumberList? {
    var ranges = List<Range>()
    for part in text.split(',') {
      (first, last) = part.cut_text("..")
      (low, high) = (try read_whole(first), try read_whole(last else first))
      if low > high { return none }
      ranges.push(Range { low, high })
    }

    NumberList { ranges }
  }
}

fn read_whole(text: Str) -> Whole? { Whole.of(try text.trim().to_int()) }

// Returns the numbers as they're written, with any repeats, or none if there are more than `limit`.
pub fn NumberList.in_order(self, limit: Size) -> List<Whole>? {
  var numbers = List<Whole>()
  for range in @ranges {
    for number in range.low..range.high + 1 {
      numbers.push(number)
      if numbers.size > limit { return none }
    }
  }

  numbers
}

spec fn covers(ranges: [Range], number: Int) -> Bool {
  any range in ranges { range.low <= number <= range.high }
}

pub spec fn NumberList.has(self, number: Int) -> Bool { covers(@ranges, number) }

// Returns the different numbers in some lists, or none if there are more than `limit`.
pub fn different(lists: [NumberList], limit: Size) -> Set<Whole>? {
  claim if result is some(numbers) {
    numbers.size <= limit and every number: Whole {
      numbers.has(number) == any list in lists { list.has(number) }
    }
  }

  var numbers = Set<Whole>()
  for list in lists {
    spec earlier = numbers
    for next, range in list.ranges {
      invariant every other: Whole {
        numbers.has(other) == (earlier.has(other) or covers(list.ranges[..next], other))
      }

      spec before = numbers
      for number in range.low..range.high + 1 {
        invariant every other: Whole {
          numbers.has(other) == (before.has(other) or range.low <= other < number)
        }

        numbers.add(number)
        if numbers.size > limit { return none }
      }
    }
  }

  numbers
}
