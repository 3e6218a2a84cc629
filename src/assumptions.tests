import ./samples { carried, single }

fn two_causes() -> Model { model.parse("cause a: a\ncause b: b\nforecast = a * b") }

test "values are paired by name and year, wherever they stand" {
  old_set = parse("assumption,2027,2028\na,1,2\nb,3,4\n", two_causes())
  new_set = parse("\u{feff}, 2029 ,2028\r\n\"b\",5, 6% \r\n,,\r\n\r\n a ,7,1/8", two_causes())
  expect new_set.years() == [2029, 2028]
  expect causes_in(2028, two_causes(), old_set, new_set)
    == [single("a", "2", "1/8"), single("b", "4", "6%")]
}

test "only a carried assumption has its earlier years, and never a later one" {
  looking_back = model.parse("cause a: a\ncause b: b\nforecast = previous(a, 0) * b")
  old_set = parse("assumption,2031,2030,2028,2029\na,4,3,1,2\nb,4,3,1,2\n", looking_back)
  new_set = parse("assumption,2029,2028,2030,2031\na,6,5,7,8\nb,6,5,7,8\n", looking_back)
  expect causes_in(2030, looking_back, old_set, new_set)
    == [carried("a", ["1", "2", "3"], ["5", "6", "7"]), single("b", "3", "7")]
}

test "empty rows above the header are ignored too" {
  text = "assumption,2027\na,1\nb,2\n"
  expect parse(each("\n", ",\n", " \r\n,,\r\n") + text, two_causes()) == parse(text, two_causes())
}

fn mistake(text: Str) -> Text {
  _ = parse(text, two_causes()) catch Mistake(e) { return "{e.line else 0}: {e.message}" }
  "none"
}

test mistake {
  ""                      => "0: the file is empty"
  ",\n,\n"                => "0: the file is empty"
  ",\nname,FY27"          => "2: \"FY27\" isn't a year"
  "name;2027\na;1"        => "1: expected a header such as assumption,2027,2028"
  "name,FY27"             => "1: \"FY27\" isn't a year"
  "name,-1"               => "1: \"-1\" isn't a year"
  "name,2027,02027"       => "1: 2027 has two columns"
  "name,2027"             => "0: there's no row for a, b"
  "name,2027\na,1\nc,1"   => "3: \"c\" isn't in any cause"
  "name,2027\na,1\n\na,1" => "4: a already has a row"
  "name,2027\na,1,250"    => "2: expected 1 value for a"
  "name,2027,2028\na,1"   => "2: expected 2 values for a"
  "name,2027\na,"         => "2: a in 2027 is \"\", not a number such as 1250, -0.5, 2.5% or 1/3"
  "name,2027\na,\"1"      => "2: a quote isn't closed"
}

test "a damaged set is refused, or else has every value" (position: u16, inserted: Char?) {
  var chars = "é,2027,2028\n\"a\",-1.5,2%\r\nb,1/3,4\n".char_list()
  at = Int(position) % chars.size
  if inserted is some(char) { chars[at] = char } else { chars.truncate(at) }
  set = parse(chars.map(char => "{char}").join(""), two_causes()) catch Mistake(_) { return }
  for year in set.years() { expect causes_in(year, two_causes(), set, set).size == 2 }
}
