// Returns the steps as words, or else the mistake and its column.
fn postfix(text: Str) -> Text {
  var input = scan.new(text), scope = Scope { known: Set.of(["a", "b", "c_2"]) }
  steps = read_expression(edit input, edit scope) catch e { return "{e.column}: {e.message}" }

  words = steps.map(step => match step {
    :number(number) => "{number}"
    :load(name) => "{name}"
    :apply(operator) => "{operator.name}"
    :skip(count) => "skip_{count}"
    :skip_unless(comparison, count) => "skip_{count}_unless_{comparison.name}"
    :previous(name, count) => "previous_{name}_skip_{count}"
  })

  words.join(" ")
}

test postfix {
  "a + b * c_2"          => "a b c_2 multiply add"
  "(a + b) * 2.5%"       => "a b add 1/40 multiply"
  "a - b - 1"            => "a b subtract 1 subtract"
  "a / b / 2"            => "a b divide 2 divide"
  "-a ^ 2"               => "a 2 power -1 multiply"
  "a ^ b ^ -2"           => "a b 2 -1 multiply power power"
  "min(a, max(b, 0), 1)" => "a b 0 greatest least 1 least"
  "if(a + 1 <= b, 2, 3)" => "a 1 add b skip_2_unless_at_most 2 skip_1 3"
  "if(a <> b, 2, 3)"     => "a b skip_2_unless_differs 2 skip_1 3"
  "a +"                  => "4: expected a number, a name or ("
  "a ** 2"               => "4: expected a number, a name or ("
  "a * 1.2.3"            => "5: 1.2.3 isn't a number"
  "a + d"                => "5: d isn't an assumption or a formula above this one"
  "exec(a)"              => "1: exec isn't a function: there are min, max, if and previous"
  "if(a, 1, 2)"          => "5: expected one of < <= = <> >= >"
  "min(a)"               => "6: expected `,`"
  "(a"                   => "3: expected `)`"
}

test "previous is followed by the steps for the first year" {
  expect postfix("2 * previous(later, a + 1)") == "2 previous_later_skip_3 a 1 add multiply"
  expect postfix("previous(a, previous(b, 0))") == "previous_a_skip_2 previous_b_skip_1 0"
}

test "endless nesting is refused" {
  expect postfix(each("(", "-", "a^", "min(", "previous(a,").repeat(100_000))
    .ends_with("nested too deeply")
}

test "a formula has up to 500 levels, of which it's the first" {
  expect postfix("(".repeat(499) + "a" + ")".repeat(499)) == "a"
  expect postfix("(".repeat(500) + "a" + ")".repeat(500)).ends_with("nested too deeply")
}
