// Reads and writes measurements as exact decimals, so that no reading is rounded across a limit.
import ./chart { Reading }

// A number as it was written. 6.50 has the digits "650" and two places.
pub type Written { is_negative: Bool, digits: Text, pub readonly places: Size }

fn is_digits(text: Str) -> Bool {
  not text.is_empty() and text.bytes.all(byte => byte.is_digit())
}

fn parse_number(text: Str) -> Written? {
  is_negative = text.starts_with("-")
  (whole, after_point) = text.trim_prefix("-").cut('.')
  if not is_digits(whole) { return none }
  fraction = after_point else return Written { is_negative, digits: whole, places: 0 }
  if not is_digits(fraction) { return none }
  Written { is_negative, digits: whole + fraction, places: fraction.size }
}

// Returns the two ends of a range such as "62-70", "62..70" or "-5--1". A single number is both.
pub fn parse_ends(text: Str) -> (Written, Written)? {
  if parse_number(text) is some(only) { return (only, only) }

  // A dash at the very start is a minus sign.
  sign = if text.starts_with("-") { "-" } else { "" }
  for separator in ["..", "–", "-"] {
    (low, some(high)) = text.trim_prefix(sign).cut_text(separator) else continue
    return (try parse_number(sign + low.trim_end()), try parse_number(high.trim_start()))
  }

  none
}

// Counts the number in steps of its trait's last decimal place. Returns none if that takes more
// digits than a Reading has.
pub fn Written.in_steps(self, places: Size) -> Reading? {
  require places >= @places

  steps = try (@digits + "0".repeat(places - @places)).parse_digits(10)
  Reading.of(if @is_negative { -steps } else { steps })
}

pub fn format(reading: Reading, places: Size) -> Text {
  sign = if reading < 0 { "-" } else { "" }
  digits = "{reading.abs()}".pad_start(places + 1, '0')
  if places == 0 { return sign + digits }
  point = digits.size - places
  "{sign}{digits[..point]}.{digits[point..]}"
}
