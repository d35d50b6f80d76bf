fn range(first: Year, last: Year) -> YearRange { YearRange { first, last } }

test "a single year is written once, and a range with a hyphen" {
  expect format_years([range(2015, 2018), range(2020, 2020)]) == "2015-2018, 2020"
  expect format_years([range(2015, 2016)]) == "2015-2016"
  expect format_years([]) == ""
}

test "a list is read as it's written, whatever its dashes and spacing" {
  dash = each("-", " - ", "--", "–", " — ", " -\n  ")
  comma = each(",", ", ", " ,\t", ",\n   ")
  expect read_years("2020{comma}2015{dash}2018") == [range(2020, 2020), range(2015, 2018)]
}

test "a list is unreadable if any part of it is" {
  bad = each(
    "2015-present",
    "2015-",
    "-2015",
    "2015+",
    "2018-2015",
    "1997-98",
    "97",
    "20015",
    "0999",
    "+201",
    "2015 2016",
    "2015\n- 2016",
    "2015 \r-- 2016",
    "2015/2016",
    "2015-2016-2017",
    "2015-01-02",
    "20152016",
    "٢٠١٥",
    " ",
  )
  expect read_years(each("{bad}", "2001, {bad}", "{bad}, 2001")) is none
}

test "a formatted list reads back" (pairs: List<(Year, Year)>) {
  ranges = pairs.map(((a, b)) => range(min(a, b), max(a, b)))
  expect read_years(format_years(ranges)) == ranges
}
