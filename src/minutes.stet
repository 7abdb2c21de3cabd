// Times and gaps, which are both whole minutes.
part proofs/minutes

import time

const minutes_per_day = 24 * 60

// This is longer than the years 0 to 9999, so it fits the gap between any two times.
pub const max_minutes = 9_999_999_999

// A gap between two events. A time is the gap since 1970-01-01T00:00Z.
pub type Minutes = Int where -max_minutes <= it <= max_minutes

pub fn parse_gap(word: Str) -> Minutes? { Minutes.of(try word.to_int()) }

// Reads a time in UTC, such as 2027-03-01T08:30Z.
pub fn parse_time(word: Str) -> Minutes? {
  (date_text, after_date) = (try word.strip_suffix("Z")).cut('T')
  (hour_text, minute_text) = (try after_date).cut(':')
  date = try time.Date.parse(date_text)
  hour = try parse_two_digits(hour_text, below: 24)
  minute = try parse_two_digits(try minute_text, below: 60)
  Minutes.of(date.day_number() * minutes_per_day + hour * 60 + minute)
}

fn parse_two_digits(text: Str, below: u8) -> Int? {
  number = try text.parse_digits(10)
  if text.size == 2 and number < below { Int(number) } else { none }
}

// The time has to be in the years that `parse_time` reads.
pub fn format_time(minutes: Minutes) -> Text {
  claim is_writable(minutes) and result == time_text(minutes)

  date = time.Date.from_day_number(minutes.floor_div(minutes_per_day))
  of_day = minutes.floor_mod(minutes_per_day)
  "{date}T{(of_day / 60).zero_pad(2)}:{(of_day % 60).zero_pad(2)}Z"
}

// Whether a time is in the years 0 to 9999.
pub spec fn is_writable(minutes: Int) -> Bool { -719_528 * 1440 <= minutes < 2_932_897 * 1440 }

pub spec fn time_text(minutes: Int) -> [u8] {
  time.date_text(time.date_of_epoch_day(minutes.floor_div(1440)))
    + "T"
    + zero_padded(minutes.floor_mod(1440) / 60, 2)
    + ":"
    + zero_padded(minutes.floor_mod(1440) % 60, 2)
    + "Z"
}

// What `format_time` writes is read as the same minute.
pub proof fn a_time_reads_back(minutes: Minutes, text: Str) {
  require is_writable(minutes) and text == time_text(minutes)
  claim parse_time(text) == minutes

  (day, of_day) = (minutes.floor_div(1440), minutes.floor_mod(1440))
  time.date_text_round_trip(time.date_of_epoch_day(day), [])
  number_reads_back(of_day / 60, 2)
  number_reads_back(of_day % 60, 2)
  parts_of_a_time(minutes)
  prove text[..16].cut('T') == (text[..10], some(text[11..16]))
  prove text[11..16].cut(':') == (text[11..13], some(text[14..16]))
}

pub proof fn a_time_is_one_word(minutes: Minutes) {
  claim time_text(minutes).size == 17 and every c in time_text(minutes) { c > ' ' }
}
