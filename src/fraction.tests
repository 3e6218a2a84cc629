fn lowest_terms(text: Str) -> Text? { parse(text).map(number => "{number}") }

test lowest_terms {
  "12"                        => "12"
  "+012"                      => "12"
  "-0"                        => "0"
  "0.1"                       => "1/10"
  "-.25"                      => "-1/4"
  "2.5%"                      => "1/40"
  "-14/4"                     => "-7/2"
  "200/3%"                    => "2/3"
  "100000000000000000000.001" => "100000000000000000000001/1000"
}

test "anything else is refused" {
  text =
    each("", ".", "-", "%", "1,250", "1e3", "1/0", "1/-2", "1.5/2", "1.2.3", "-+1", "5%%", "$5")
  expect parse(text) is none
}

test "a number is the same however it's written" {
  half = parse("0.50") else panic("that's a number")
  other = parse(each("1/2", "50%", "+.5")) else panic("that's a number")
  expect half.has_value_of(other)
  expect not half.has_value_of(Fraction.whole(1))
}

test "a printed fraction reads back" (number: Fraction) {
  expect parse("{number}") is some(read) and read.has_value_of(number)
}
