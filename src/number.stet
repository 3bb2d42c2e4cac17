// Exact decimal numbers, so that a total of prices has no rounding error and a long id stays whole.
import big

// Without a limit, the few bytes of 1e999999999 would fill the memory.
pub const max_digits = 1000

pub const quotient_places = 12

// The value is `units` / 10^`places`. A fraction never ends in 0, so `==` compares values.
pub type Number { units: big.Integer, places: Size }

pub Number is Equal

fn power_of_ten(exponent: Size) -> big.Integer { big.Integer.from_int(10).pow(exponent) }

fn shortest(take units: big.Integer, places: Size) -> Number {
  var number = Number { units, places }
  while number.places > 0 and not number.units.magnitude.is_odd() {
    division = number.units.div_rem_truncated(power_of_ten(1)) else panic("ten isn't zero")
    if not division.remainder.is_zero() { break }
    number = Number { units: division.quotient, places: number.places - 1 }
  }

  number
}

pub fn Number.from_int(whole: Int) -> Number {
  Number { units: big.Integer.from_int(whole), places: 0 }
}

// Reads a number such as -1.5e3. Returns none if it's malformed or has too many digits.
pub fn Number.parse(text: Str) -> Number? {
  marker = text.find_in(exponent_markers) else text.size
  exponent = if marker == text.size { 0 } else { try text[marker + 1..].to_int() }
  if not (-2 * max_digits <= exponent <= 2 * max_digits) { return none }

  (whole, after_point) = text[..marker].cut('.')
  fraction = after_point else ""
  units = try big.Integer.parse_decimal(whole + fraction)
  places = fraction.size - exponent
  number = if places >= 0 {
    shortest(units, places)
  } else {
    Number { units: units.mul(power_of_ten(-places)), places: 0 }
  }

  if number.is_too_long() { none } else { number }
}

const exponent_markers = ascii_set("eE")

// Whether there are more than `max_digits` digits on either side of the point.
pub fn Number.is_too_long(self) -> Bool {
  if @places > max_digits { return true }

  // A digit takes more than three bits, so most numbers needn't be written out.
  @units.magnitude.bit_length() > 3 * max_digits
    and @units.magnitude.decimal().size - @places > max_digits
}

pub Number is Shown {
  fn text(self) -> Text {
    if @places == 0 { return @units.decimal() }
    digits = @units.magnitude.decimal().pad_start(@places + 1, '0')
    point = digits.size - @places
    "{if @units.negative { "-" } else { "" }}{digits[..point]}.{digits[point..]}"
  }
}

// Returns none for a fraction. A whole number that's too large gives the nearest Int, which is just
// as far beyond any list's items or any number's places.
pub fn Number.to_nearest_int(self) -> Int? {
  if @places > 0 { return none }
  @units.to_int() else if @units.negative { Int.min_value() } else { Int.max_value() }
}

fn Number.units_at(self, places: Size) -> big.Integer {
  require places >= @places

  if places == @places { @units } else { @units.mul(power_of_ten(places - @places)) }
}

// Returns a negative number, zero or a positive one, as self is less, the same or greater.
pub fn Number.compare(self, other: Number) -> Int {
  if @places == other.places { return @units.compare(other.units) }
  places = max(@places, other.places)
  @units_at(places).compare(other.units_at(places))
}

pub fn Number.negated(self) -> Number { Number { units: @units.neg(), places: @places } }

pub fn Number.plus(self, other: Number) -> Number {
  places = max(@places, other.places)
  shortest(@units_at(places).add(other.units_at(places)), places)
}

pub fn Number.minus(self, other: Number) -> Number { @plus(other.negated()) }

pub fn Number.times(self, other: Number) -> Number {
  shortest(@units.mul(other.units), @places + other.places)
}

// Rounds the quotient as `rounded` does, to `quotient_places`. Returns none if `divisor` is zero.
pub fn Number.divided_by(self, divisor: Number) -> Number? {
  places = max(@places, divisor.places)
  units = try @units_at(places + quotient_places).div_rounded(divisor.units_at(places), :half_up)
  shortest(units, quotient_places)
}

// The remainder has the divisor's sign. Returns none if `divisor` is zero.
pub fn Number.modulo(self, divisor: Number) -> Number? {
  places = max(@places, divisor.places)
  division = try @units_at(places).div_rem_floor(divisor.units_at(places))
  shortest(division.remainder, places)
}

// A half is rounded away from zero.
pub fn Number.rounded(self, places: Int) -> Number {
  require places >= 0

  if places >= @places { return self }
  units = @units.div_rounded(power_of_ten(@places - places), :half_up)
    else panic("a power of ten isn't zero")
  shortest(units, places)
}
