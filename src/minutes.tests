test parse_time {
  "1970-01-01T00:00Z"      => 0
  "1970-01-02T01:05Z"      => 1505
  "1969-12-31T23:59Z"      => -1
  "2027-02-29T08:00Z"      => none
  "2027-03-01T24:00Z"      => none
  "2027-03-01T08:60Z"      => none
  "2027-03-01T8:00Z"       => none
  "2027-03-01T08:00"       => none
  "2027-03-01T08:00:30Z"   => none
  "2027-03-01T08:00+01:00" => none
}

test parse_gap {
  "-45"         => -45
  "9999999999"  => max_minutes
  "10000000000" => none
  "1.5"         => none
}

test "a time is written as it was read" (date: time.Date, hour: time.Hour) {
  text = "{date}T{hour.zero_pad(2)}:{each("00", "07", "59")}Z"
  expect parse_time(text).map(minutes => format_time(minutes)) == text
}
