fn normalized(text: Str) -> Text? { Timestamp.parse(text).map(stamp => "{stamp}") }

test "the forms of a time" {
  expect Timestamp.parse("1970-01-02T01:01") == Timestamp { time: 1501, has_zone: false }
  expect normalized("2027-01-04 08:30:00") == "2027-01-04T08:30"
  expect normalized("2027-01-04T08:30:00Z") == "2027-01-04T08:30Z"
  expect normalized("2027-01-01T00:30+01:00") == "2026-12-31T23:30Z"
  expect normalized("2028-02-28T23:00-05:30") == "2028-02-29T04:30Z"
  expect normalized("0000-01-01T00:00") == "0000-01-01T00:00"
  expect normalized("9999-12-31T23:59") == "9999-12-31T23:59"
}

test "a time that doesn't exist, or isn't a whole minute, is refused" {
  text = each(
    "",
    "2027-01-04",
    "2027-02-29T08:00",
    "2027-01-04T24:00",
    "2027-01-04T08:60",
    "2027-01-04T08:30:15",
    "2027-01-04T08:30+1",
    "2027-01-04T08:30Zulu",
    "0000-01-01T00:00+00:01",
    "9999-12-31T23:59-00:01",
  )
  expect Timestamp.parse(text) is none
}

test "a time reads back as it's printed" (stamp: Timestamp) {
  expect Timestamp.parse("{stamp}") == stamp
}

test "the forms of a length" {
  expect parse_length("90") == 90 and parse_length("90m") == 90 and parse_length("1h30m") == 90
  expect parse_length("2w1d") == 21_600
  expect length_text(11_581) == "1w1d1h1m" and length_text(1440) == "1d"
}

test "anything else isn't a length" {
  text = each("", "h", "1h30", "30m1h", "1h1h", "-5", "1.5h", "30s", "1 h", "999999999w")
  expect parse_length(text) is none
}

test "a length reads back as it's printed" (length: Minutes) {
  expect parse_length(length_text(length)) == length
}
