// Reads and writes measurements as exact decimals, so that no reading is rounded across a limit.
import ./chart { Reading }

// A number as it was written. 6.50 has the digits "650" and two places.
pub type Written { is_negative: Bool, digits: Text, pub readonly places: Size }

// The number, in steps of its own last place.
spec fn Written.steps(self) -> Int {
  if @is_negative { -value_of_digits(@digits, 10) } else { value_of_digits(@digits, 10) }
}

// Whether the text is a decimal with this many places, and is this many steps of the last one.
spec fn spells(text: [u8], steps: Int, places: Size) -> Bool {
  is_negative = text.first() == '-'
  unsigned = if is_negative { text[1..] } else { text }
  point = unsigned.size - places - 1
  if places > 0 and not (point > 0 and unsigned[point] == '.') { return false }
  digits = if places > 0 { unsigned[..point] + unsigned[point + 1..] } else { unsigned }
  digits.size > 0
    and (every digit in digits { '0' <= digit <= '9' })
    and value_of_digits(digits, 10) == if is_negative { -steps } else { steps }
}

fn is_digits(text: Str) -> Bool {
  not text.is_empty() and text.bytes.all(byte => byte.is_digit())
}

fn parse_number(text: Str) -> Written? {
  claim if result is some(number) { spells(text, number.steps(), number.places) }

  is_negative = text.starts_with("-")
  (whole, after_point) = text.trim_prefix("-").cut('.')
  if not is_digits(whole) { return none }
  fraction = after_point else return Written { is_negative, digits: whole, places: 0 }
  if not is_digits(fraction) { return none }
  Written { is_negative, digits: whole + fraction, places: fraction.size }
}

// Returns the two ends of a range such as "62-70", "62..70" or "-5--1". A single number is both.
pub fn parse_ends(text: Str) -> (Written, Written)? {
  if parse_number(text) is some(only) { return (only, only) }

  // A dash at the very start is a minus sign.
  sign = if text.starts_with("-") { "-" } else { "" }
  for separator in ["..", "–", "-"] {
    (low, some(high)) = text.trim_prefix(sign).cut_text(separator) else continue
    return (try parse_number(sign + low.trim_end()), try parse_number(high.trim_start()))
  }

  none
}

// Counts the number in steps of its trait's last decimal place. Returns none if that takes more
// digits than a Reading has.
pub fn Written.in_steps(self, places: Size) -> Reading? {
  require places >= @places
  claim if result is some(steps) { steps == @steps() * 10.power(places - @places) }

  proof zeros_after(@digits, places - @places)
  steps = try (@digits + "0".repeat(places - @places)).parse_digits(10)
  Reading.of(if @is_negative { -steps } else { steps })
}

proof fn zeros_after(digits: [u8], count: Int) {
  require count >= 0
  decreases count
  claim value_of_digits(digits + repeated_byte('0', count), 10)
    == value_of_digits(digits, 10) * 10.power(count)

  if count > 0 { zeros_after(digits, count - 1) }
}

pub fn format(reading: Reading, places: Size) -> Text {
  claim spells(result, reading, places)

  proof number_reads_back(reading.abs(), places + 1)
  sign = if reading < 0 { "-" } else { "" }
  digits = reading.abs().zero_pad(places + 1)
  if places == 0 { return sign + digits }
  point = digits.size - places
  "{sign}{digits[..point]}.{digits[point..]}"
}
