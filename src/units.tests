fn number(text: Str) -> Number { parse_number(text) else panic("not a number") }

test "a decimal is read exactly" {
  expect number("12") == 12 * billion
  expect number("+002.50") == 2_500_000_000
  expect number("-0.000000001") == -1
  expect number("999999999999999.999999999") == 999_999_999_999_999_999_999_999
}

test "a doubtful or overlong number is refused" {
  text = each("", "-", ".5", "5.", "1,500", "1_000", "1e3", "--1", "+-1", "-+1", "1.2.3", "1.-2")
  expect parse_number(text) is none
  expect parse_number(each("0.0000000001", "1000000000000000")) is none
}

test "a number reads back from its text" (written: Number) {
  expect parse_number(number_text(written)) == written
}

expect number_text(number("-0.50")) == "-0.5"
expect number_text(number("100.0")) == "100"

test "equal quantities in different units match, and near ones don't" {
  expect amount(number("3.6"), :kilometer_per_hour) == amount(number("1"), :meter_per_second)
  expect amount(number("10"), :foot) == amount(number("3.048"), :meter)
  expect amount(number("3.280839895"), :foot) != amount(number("1"), :meter)
  expect amount(number("0.333333333"), :minute) != amount(number("20"), :second)
}

test "a temperature converts one way as a level, and another as an amount" {
  expect level(number("20"), :celsius) == level(number("68"), :fahrenheit)
  expect level(number("20"), :celsius) == level(number("293.15"), :kelvin)
  expect amount(number("20"), :celsius) == amount(number("36"), :fahrenheit)
}
