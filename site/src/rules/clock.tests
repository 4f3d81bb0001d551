expect parse("09:05") == 545
expect parse(" 9.05 ") == 545
expect parse("0905") == 545
expect parse("905") == 545
expect parse("0000") == 0

test "what isn't a time is refused" {
  expect parse(each("", "9", "12", "9:5", ":05", "24:00", "12:60", "00905", "-905", "noon", "1é"))
    is none
}

test "four digits are read as hours and minutes, or refused" {
  for hours in 0..100 {
    for minutes in 0..100 {
      expected = if hours < 24 and minutes < 60 { some(hours * 60 + minutes) } else { none }
      expect parse("{hours.zero_pad(2)}{minutes.zero_pad(2)}") == expected
    }
  }
}

test "every time reads back as it's shown" {
  for time in 0..1440 { expect parse(show(time)) == time }
}
