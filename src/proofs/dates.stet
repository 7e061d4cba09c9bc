// Why `dates` agrees with the calendar.
part of words

type Year = u32 where 1 <= it <= 9999
type Month = u32 where 1 <= it <= 12

proof fn centuries_are_exact(year: u32) {
  require year <= 9999
  claim centuries(year) == year / 100
}

proof fn months_have_their_days(year: Year, month: Month) {
  claim days_in(year, month) == time.days_in_month(year, month)
}

proof fn day_numbers_agree(date: time.Date) {
  require date.year >= 1
  claim day_number(u32(date.year), u32(date.month), u32(date.day)) == time.epoch_day(date)

  centuries_are_exact(u32(date.year))
  centuries_are_exact(u32(date.year - 1))
  time.day_number_matches_epoch_day(date)
}

spec fn digit_at(word: u64, k: Int) -> Int { byte_of(word, k) - '0' }

proof fn date_parts_spell(front: u64, back: u64) {
  spec date = date_parts(front, back)
  claim if date.has_shape {
    (every k in 0..8 {
      if k == 4 or k == 7 { byte_of(front, k) == '-' } else { numeral.is_digit(byte_of(front, k)) }
    })
      and numeral.is_digit(byte_of(back, 6))
      and numeral.is_digit(byte_of(back, 7))
  } by bits

  claim if date.has_shape {
    date.year
      == 1000 * digit_at(front, 0)
        + 100 * digit_at(front, 1)
        + 10 * digit_at(front, 2)
        + digit_at(front, 3)
  } by bits

  claim if date.has_shape { date.month == 10 * digit_at(front, 5) + digit_at(front, 6) } by bits
  claim if date.has_shape { date.day == 10 * digit_at(back, 6) + digit_at(back, 7) } by bits
}

proof fn date_is_read(written: [u8], front: u64, back: u64) {
  spec date = date_parts(front, back)

  require written.size == 10, are_ends(written, front, back)

  claim if date.is_real() {
    is_read_as(written, :date, day_number(date.year, date.month, date.day), 0)
  }

  if date.is_real() {
    date_parts_spell(front, back)
    prove every k in 0..8 { written[k] == byte_of(front, k) }
    prove written[8] == byte_of(back, 6) and written[9] == byte_of(back, 7)
    months_have_their_days(date.year, date.month)
    prove time.parsed_date(written) is some(parsed)
      and parsed.year == date.year
      and parsed.month == date.month
      and parsed.day == date.day
    if time.parsed_date(written) is some(parsed) { day_numbers_agree(parsed) }
  }
}
