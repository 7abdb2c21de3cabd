part of minutes

proof fn parts_of_a_time(minutes: Minutes) {
  spec text = time_text(minutes)
  spec date = time.date_of_epoch_day(minutes.floor_div(1440))
  spec of_day = minutes.floor_mod(1440)
  claim text.size == 17 and text[10] == 'T' and text[13] == ':' and text[16] == 'Z'
  claim text[..10] == time.date_text(date)
    and text[11..13] == zero_padded(of_day / 60, 2)
    and text[14..16] == zero_padded(of_day % 60, 2)
  claim every i, c in text { i is 10 | 13 | 16 or c is '0'..='9' | '-' }
}
