// Exact decimal numbers, so that a total of prices has no rounding error and a long id stays whole.
import big

// Without a limit, the few bytes of 1e999999999 would fill the memory.
pub const max_digits = 1000

pub const quotient_places = 12

// The value is `units` / 10^`places`. A fraction never ends in 0, so `==` compares values.
pub type Number { pub readonly units: big.Integer, pub readonly places: Size }
  claim @places == 0 or @units.value() % 10 != 0

pub Number is Equal

// The number times 10^`places`, which is exact if it has no more places than that.
pub spec fn Number.scaled(self, places: Int) -> Int {
  @units.value() * Int(10).power(places - @places)
}

// -1, 0 or 1, as the exact value of `a` is less than that of `b`, the same or greater.
pub spec fn order(a: Number, b: Number) -> Int {
  claim -1 <= result <= 1

  order_at(a, b, max(a.places, b.places))
}

spec fn order_at(a: Number, b: Number, places: Int) -> Int {
  if a.scaled(places) < b.scaled(places) {
    -1
  } else if a.scaled(places) == b.scaled(places) {
    0
  } else {
    1
  }
}

proof fn more_places_keep_order(a: Number, b: Number, places: Int) {
  require places >= a.places, places >= b.places
  claim order_at(a, b, places) == order(a, b)

  least = max(a.places, b.places)
  scales_further(a, least, places)
  scales_further(b, least, places)
}

proof fn scales_further(number: Number, fewer: Int, places: Int) {
  require number.places <= fewer <= places
  claim number.scaled(places) == number.scaled(fewer) * Int(10).power(places - fewer)
}

pub proof fn order_is_consistent(a: Number, b: Number, c: Number) {
  claim order(a, b) == -order(b, a)
  claim if order(a, b) <= 0 and order(b, c) <= 0 { order(a, c) == min(order(a, b), order(b, c)) }

  places = max(a.places, max(b.places, c.places))
  more_places_keep_order(a, b, places)
  more_places_keep_order(b, c, places)
  more_places_keep_order(a, c, places)
}

// However a number was written or worked out, it's kept in just one way.
pub proof fn only_equal_numbers_tie(a: Number, b: Number) {
  claim (order(a, b) == 0) == (a == b)

  a.units.equals_by_value(b.units)
}

fn power_of_ten(exponent: Size) -> big.Integer {
  claim result.value() == Int(10).power(exponent)

  proof same_power(exponent)
  big.Integer.from_int(10).pow(exponent)
}

proof fn same_power(exponent: Int) { claim big.power(10, exponent) == Int(10).power(exponent) }

fn shortest(take units: big.Integer, places: Size) -> Number {
  claim result.places <= places and result.scaled(places) == (old units).value()

  var digits = units, left = places
  while left > 0 and not digits.magnitude.is_odd() {
    invariant left <= places
      and digits.value() * Int(10).power(places - left) == (old units).value()

    division = digits.div_rem_truncated(power_of_ten(1)) else panic("ten isn't zero")
    if not division.remainder.is_zero() { break }
    (digits, left) = (division.quotient, left - 1)
  }

  Number { units: digits, places: left }
}

pub fn Number.from_int(whole: Int) -> Number {
  Number { units: big.Integer.from_int(whole), places: 0 }
}

// Reads a number such as -1.5e3. Returns none if it's malformed or has too many digits.
pub fn Number.parse(text: Str) -> Number? {
  marker = text.find_in(exponent_markers) else text.size
  exponent = if marker == text.size { 0 } else { try text[marker + 1..].to_int() }
  if not (-2 * max_digits <= exponent <= 2 * max_digits) { return none }

  (whole, after_point) = text[..marker].cut('.')
  fraction = after_point else ""
  units = try big.Integer.parse_decimal(whole + fraction)
  places = fraction.size - exponent
  number = if places >= 0 {
    shortest(units, places)
  } else {
    Number { units: units.mul(power_of_ten(-places)), places: 0 }
  }

  if number.is_too_long() { none } else { number }
}

const exponent_markers = ascii_set("eE")

// Whether there are more than `max_digits` digits on either side of the point.
pub fn Number.is_too_long(self) -> Bool {
  if @places > max_digits { return true }

  // A digit takes more than three bits, so most numbers needn't be written out.
  @units.magnitude.bit_length() > 3 * max_digits
    and @units.magnitude.decimal().size - @places > max_digits
}

pub Number is Shown {
  fn text(self) -> Text {
    if @places == 0 { return @units.decimal() }
    digits = @units.magnitude.decimal().pad_start(@places + 1, '0')
    point = digits.size - @places
    "{if @units.negative { "-" } else { "" }}{digits[..point]}.{digits[point..]}"
  }
}

// Returns none for a fraction. A whole number that's too large gives the nearest Int, which is just
// as far beyond any list's items or any number's places.
pub fn Number.to_nearest_int(self) -> Int? {
  if @places > 0 { return none }
  @units.to_int() else if @units.negative { Int.min_value() } else { Int.max_value() }
}

fn Number.units_at(self, places: Size) -> big.Integer {
  require places >= @places
  claim result.value() == @scaled(places)

  if places == @places { @units } else { @units.mul(power_of_ten(places - @places)) }
}

// Returns a negative number, zero or a positive one, as self is less, the same or greater.
pub fn Number.compare(self, other: Number) -> Int {
  claim result == order(self, other)

  if @places == other.places { return @units.compare(other.units) }
  places = max(@places, other.places)
  @units_at(places).compare(other.units_at(places))
}

pub fn Number.negated(self) -> Number { Number { units: @units.neg(), places: @places } }

pub fn Number.plus(self, other: Number) -> Number {
  claim result.places <= max(@places, other.places)
  claim every enough: Size {
    if enough >= max(@places, other.places) {
      result.scaled(enough) == @scaled(enough) + other.scaled(enough)
    }
  }

  places = max(@places, other.places)
  sum = shortest(@units_at(places).add(other.units_at(places)), places)
  prove every enough: Size {
    if enough >= places { sum.scaled(enough) == @scaled(enough) + other.scaled(enough) }
  } by {
    scales_further(sum, places, enough)
    scales_further(self, places, enough)
    scales_further(other, places, enough)
  }

  sum
}

pub fn Number.minus(self, other: Number) -> Number { @plus(other.negated()) }

pub fn Number.times(self, other: Number) -> Number {
  shortest(@units.mul(other.units), @places + other.places)
}

// Rounds the quotient as `rounded` does, to `quotient_places`. Returns none if `divisor` is zero.
pub fn Number.divided_by(self, divisor: Number) -> Number? {
  places = max(@places, divisor.places)
  units = try @units_at(places + quotient_places).div_rounded(divisor.units_at(places), :half_up)
  shortest(units, quotient_places)
}

// The remainder has the divisor's sign. Returns none if `divisor` is zero.
pub fn Number.modulo(self, divisor: Number) -> Number? {
  places = max(@places, divisor.places)
  division = try @units_at(places).div_rem_floor(divisor.units_at(places))
  shortest(division.remainder, places)
}

// A half is rounded away from zero.
pub fn Number.rounded(self, places: Int) -> Number {
  require places >= 0

  if places >= @places { return self }
  units = @units.div_rounded(power_of_ten(@places - places), :half_up)
    else panic("a power of ten isn't zero")
  shortest(units, places)
}
