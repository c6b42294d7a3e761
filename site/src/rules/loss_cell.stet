// Reads a wall loss as an inspection report writes it.
import decimal { Written }
import ./problem { Problem }
import ./wear { Loss }

pub fn read_loss(cell: Str) -> Loss? {
  // A blank never becomes a reading, and nothing else is taken for a blank.
  claim if succeeds { (result is none) == cell.is_empty() }

  if cell.is_empty() { return none }

  // Reports write NDD for "no defect detected".
  if cell == "ndd" { return 0 }

  if decimal.split(numeral_in(cell)) is some(number)
      and rounded_down(number) is some((floor, is_more)) {
    // A spreadsheet keeps 35% as 0.35, and to read that as 1% would pass a worn tube.
    if floor == 0 and is_more {
      fail Problem("“{cell}” looks like a fraction. Write 35 for 35%.")
    }

    if Loss.of(floor + Int(is_more)) is some(loss) { return loss }
  }

  fail Problem("“{cell}” isn’t a loss from 0 to 100.")
}

fn numeral_in(cell: Str) -> Text { (cell.strip_suffix("%") else cell).trim().replace(",", ".") }

// Also says whether anything was dropped. It goes by the digits, since a float would lose the last.
fn rounded_down(number: Written) -> (Loss, Bool)? {
  // Three zeros take any digit past 100, so an exponent needs no more.
  digits = number.digits() + "0".repeat(number.scale().clamp(0, 3))
  if number.is_negative and is_above_zero(digits) { return none }

  point = (digits.size + number.scale()).clamp(0, digits.size)
  floor = if point == 0 { 0 } else { try digits.bytes[..point].parse_digits(10) }
  (try Loss.of(floor), is_above_zero(digits.bytes[point..]))
}

fn is_above_zero(digits: [u8]) -> Bool { digits.any(digit => digit != '0') }

// A loss is never taken as less than was written, nor as a whole point more, however many decimal
// places it has. It's refused just when it's over 100, or between 0 and 1.
pub proof fn a_loss_is_rounded_up(cell: Str, whole: Str, places: Str) {
  require spells(cell, whole, places)

  // Both of these are in units of the last place.
  spec one = Int(10).power(places.size)
  spec written = value_of_digits(whole, 10) * one + value_of_digits(places, 10)
  claim (read_loss(cell) succeeds) == (written == 0 or one <= written <= 100 * one)
  claim if read_loss(cell) returns some(loss) { (loss - 1) * one < written <= loss * one }

  any_place_adds_one(cell, whole, places)
  places_are_under_one(places)
}

spec fn spells(cell: Str, whole: Str, places: Str) -> Bool {
  whole.size > 0
    and are_digits(whole)
    and are_digits(places)
    and (is_percentage(cell, whole.bytes + "." + places)
      or is_percentage(cell, whole.bytes + "," + places)
      or (is_percentage(cell, whole) and places == ""))
}

spec fn is_percentage(cell: [u8], numeral: [u8]) -> Bool {
  cell == numeral or cell == numeral + "%"
}

spec fn are_digits(text: [u8]) -> Bool {
  every byte in text { '0' <= byte <= '9' }
}

proof fn any_place_adds_one(cell: Str, whole: Str, places: Str) {
  require spells(cell, whole, places)

  spec floor = value_of_digits(whole, 10)
  claim (read_loss(cell) succeeds)
    == if is_above_zero(places) { 1 <= floor < 100 } else { floor <= 100 }
  claim if read_loss(cell) returns some(loss) { loss == floor + Int(is_above_zero(places)) }

  the_numeral_is_found(cell, whole, places)
  a_numeral_splits(numeral_in(cell), whole, places)
  number = decimal.split(numeral_in(cell)) else return
  the_floor_is_the_whole_part(number)
}

proof fn the_numeral_is_found(cell: Str, whole: Str, places: Str) {
  require spells(cell, whole, places)
  claim cell != "" and cell != "ndd"
  claim numeral_in(cell).bytes == whole.bytes + "." + places
    or (numeral_in(cell) == whole and places == "")
}

proof fn a_numeral_splits(numeral: Str, whole: Str, places: Str) {
  require whole.size > 0 and are_digits(whole) and are_digits(places)
  require numeral.bytes == whole.bytes + "." + places or (numeral == whole and places == "")
  claim decimal.split(numeral) is some(number)
    and number.whole == whole
    and number.fraction == places
    and is_plain(number)
}

spec fn is_plain(number: Written) -> Bool {
  number.exponent == 0
    and not number.is_negative
    and number.whole.size > 0
    and are_digits(number.whole)
}

proof fn the_floor_is_the_whole_part(number: Written) {
  require is_plain(number)

  spec whole = value_of_digits(number.whole, 10)
  claim (rounded_down(number) is none) == (whole > 100)
  claim if rounded_down(number) is some((floor, is_more)) {
    floor == whole and is_more == is_above_zero(number.fraction)
  }
}

proof fn places_are_under_one(places: [u8]) {
  require are_digits(places)
  claim value_of_digits(places, 10) < Int(10).power(places.size)
  claim (value_of_digits(places, 10) > 0) == any digit in places { digit != '0' }

  if places.size > 0 { places_are_under_one(places[..places.size - 1]) }
}
