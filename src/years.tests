fn merged(pairs: [(Year, Year)]) -> List<(Year, Year)> {
  ranges = pairs.map(((first, last)) => YearRange { first, last })
  merge_years(ranges).map(range => (range.first, range.last))
}

test "overlapping and touching ranges become one" {
  expect merged([(2015, 2017), (2016, 2016), (2018, 2018)]) == [(2015, 2018)]
  expect merged([(2010, 2020), (2012, 2013), (2021, 2021)]) == [(2010, 2021)]
}

test "a gap of one year keeps ranges apart, and they come out in order" {
  expect merged([(2020, 2020), (2015, 2018)]) == [(2015, 2018), (2020, 2020)]
}

test "no years, repeated years and the ends of the calendar" {
  expect merged([]) == []
  expect merged([(9999, 9999), (1000, 1000), (9999, 9999)]) == [(1000, 1000), (9999, 9999)]
  expect merged([(5000, 9999), (1000, 4999)]) == [(1000, 9999)]
}

// Few years, so that generated ranges often overlap and touch.
type NearbyYear = Int where 2000 <= it <= 2030
type Length = Int where 0 <= it <= 4

test "merging agrees with walking the calendar" (spans: List<(NearbyYear, Length)>) {
  pairs: List<(Year, Year)> = spans.map(((first, length)) => (first, first + length))
  var runs = List<(Year, Year)>()
  for year in 2000..2040 {
    if not pairs.any(((first, last)) => first <= year <= last) { continue }
    if edit runs.last() is some(run) and run.1 == year - 1 {
      run.1 = year
    } else {
      runs.push((year, year))
    }
  }

  expect merged(pairs) == runs
}
