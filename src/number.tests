fn number(text: Str) -> Number {
  Number.parse(text) else panic("a test's number is well formed")
}

test "a number is written in its shortest plain form" {
  for (given, written) in [
    ("0", "0"),
    ("-0.0", "0"),
    ("1.50", "1.5"),
    ("-0.05", "-0.05"),
    ("12e2", "1200"),
    ("1.5E+1", "15"),
    ("1200e-3", "1.2"),
    ("18446744073709551617", "18446744073709551617"),
  ] {
    expect "{number(given)}" == written
  }
}

test "a number has up to 1,000 digits on each side of the point" {
  expect Number.parse(each("9e999", "1e-1000", "{"9".repeat(1000)}.{"9".repeat(1000)}")) is not none
  expect Number.parse(each("1e1000", "1e-1001", "1e999999999999999999999", "", "1e", "x")) is none
}

test "arithmetic is exact" {
  expect number("0.1").plus(number("0.2")) == number("0.3")
  expect number("1").minus(number("1.25")) == number("-0.25")
  expect number("19.99").times(number("3")) == number("59.97")
  expect number("-7").modulo(number("2.5")) == number("0.5")
  expect number("1").modulo(number("0")) is none
}

test "a half is rounded away from zero" {
  expect number("2").divided_by(number("3")) == number("0.666666666667")
  expect number("1.5").divided_by(number("-0.25")) == number("-6")
  expect number("1").divided_by(number("0")) is none
  expect number("2.5").rounded(0) == number("3")
  expect number("-0.125").rounded(2) == number("-0.13")
  expect number("1.996").rounded(2) == number("2")
}

test "hundredths behave as whole numbers do" (a: i32, b: i32) {
  x = number("{a}e-2")
  y = number("{b}e-2")
  expect x.plus(y) == number("{Int(a) + b}e-2")
  expect x.times(y) == number("{Int(a) * b}e-4")
  expect x.compare(y).sign() == (Int(a) - b).sign()
  expect number("{x}") == x
}
