// Sets of years, which are kept as lists of ranges.

pub type Year = Int where 1000 <= it <= 9999

// The years from `first` to `last`, including both. They're equal for a single year.
pub data YearRange { first: Year, last: Year } where first <= last

pub spec fn covers(ranges: [YearRange], year: Int) -> Bool {
  any range in ranges { range.first <= year <= range.last }
}

// The ranges ascend, and at least one year lies between any two of them.
pub spec fn is_minimal(ranges: [YearRange]) -> Bool {
  every j in 0..ranges.size {
    every i in 0..j { ranges[i].last + 1 < ranges[j].first }
  }
}

// Returns the same years as the shortest ascending list of ranges. The given ranges may be in any
// order, and may overlap.
export fn merge_years(ranges: [YearRange]) -> List<YearRange> {
  claim every year: Year { covers(result, year) == covers(ranges, year) }
  claim is_minimal(result)

  sorted = ranges.sorted_by(range => range.first)
  var merged = List<YearRange>()
  for at, range in sorted {
    invariant every year: Year { covers(merged, year) == covers(sorted[..at], year) }

    add_range(edit merged, range)
  }

  merged
}

// Adds a range that starts no earlier than the last one does.
fn add_range(edit merged: List<YearRange>, range: YearRange) {
  proved require is_minimal(merged)
  proved require if merged.size > 0 { merged[merged.size - 1].first <= range.first }
  claim is_minimal(merged)
  claim merged.size > 0 and merged[merged.size - 1].first <= range.first
  claim every year: Year {
    covers(merged, year) == (covers(old merged, year) or range.first <= year <= range.last)
  }

  if merged.last() is some(latest) and range.first <= latest.last + 1 {
    merged[merged.size - 1] = YearRange { first: latest.first, last: max(latest.last, range.last) }
  } else {
    merged.push(range)
  }
}

// However many ranges a run of consecutive years came from, it ends up in a single one.
pub proof fn a_run_is_one_range(ranges: [YearRange], first: Year, last: Year) {
  require is_minimal(ranges), first <= last
  require every year in first..=last { covers(ranges, year) }
  claim any range in ranges { range.first <= first and last <= range.last }

  // The year after a range is never covered, so the range that has `first` reaches `last`.
  prove covers(ranges, first)

  if ranges.first_where(range => range.first <= first <= range.last) is some(range) {
    prove not covers(ranges, range.last + 1)
  }
}

// The same years have only one minimal list.
pub proof fn minimal_is_unique(a: [YearRange], b: [YearRange]) {
  require is_minimal(a), is_minimal(b)
  require every year: Year { covers(a, year) == covers(b, year) }
  decreases a.size
  claim a == b

  if a.size > 0 { prove covers(a, a[0].first) and covers(b, a[0].first) }
  if b.size > 0 { prove covers(b, b[0].first) and covers(a, b[0].first) }
  if a.size == 0 or b.size == 0 { return }

  // Both begin with the earliest year, and run on to the first one that's missing.
  prove a[0].first == b[0].first
  prove not covers(a, a[0].last + 1) and not covers(b, b[0].last + 1)
  prove a[0].last == b[0].last

  minimal_is_unique(a[1..], b[1..])
}

// No other list of the same years is shorter than a minimal one.
pub proof fn minimal_is_shortest(minimal: [YearRange], other: [YearRange]) {
  require is_minimal(minimal)
  require every year: Year { covers(minimal, year) == covers(other, year) }
  claim minimal.size <= other.size

  // Each minimal range starts in one of the other ranges, and no two start in the same one, since
  // it would then cover the gap between them.
  prove every range in minimal { covers(minimal, range.first) and covers(other, range.first) }
  prove every j in 0..minimal.size {
    every i in 0..j {
      position_of(other, minimal[i].first) != position_of(other, minimal[j].first)
    }
  } by {
    prove not covers(minimal, minimal[i].last + 1)
  }

  pigeonhole_in_range(minimal, range => position_of(other, range.first), 0, other.size)
}

spec fn position_of(ranges: [YearRange], year: Int) -> Int {
  ranges.find_where(range => range.first <= year <= range.last) else -1
}
