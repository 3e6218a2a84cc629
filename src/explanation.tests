import ./fraction { Fraction }
import ./samples { forecast, single }

fn contributions(text: Str, causes: [Cause]) -> List<Text> {
  :explained(found) = explain(forecast(text), 2030, Past {}, causes) else panic("it was withheld")
  found.contributions.map(each => {
    amount = Fraction { numerator: each.amount, denominator: found.denominator }
    "{each.cause.name} {amount}"
  })
}

test "an unchanged cause contributes zero, however its value is spelled" {
  causes = [single("c", "0.5", "50%"), single("b", "1", "2"), single("a", "1", "2")]
  expect contributions("a * b * c", causes) == ["a 3/4", "b 3/4", "c 0"]
}

test "nothing is revised" {
  expect contributions("a", [single("a", "1", "1")]) == ["a 0"]
}

test "an unchanged assumption makes no difference to the cause that it's grouped with" {
  a = single("a", "2", "3")
  b = single("b", "5", "7")
  c = single("c", "11", "11")
  with_a = [Cause { ..a, assumptions: a.assumptions + c.assumptions }, b]
  with_b = [a, Cause { ..b, assumptions: b.assumptions + c.assumptions }]
  expect contributions("a * b * c", each(with_a, with_b)) == ["a 66", "b 55"]
}

test "the same mixture is shown whichever cause is given first" {
  a = single("a", "0", "1")
  b = single("b", "0", "1")
  expect explain(forecast("1 / (a + b - 1)"), 2030, Past {}, each([a, b], [b, a]))
      is :withheld(mixture)
    and mixture.new_causes == ["a"]
}

test "a wrong answer from Python is refused" {
  [zero, one] = [Integer.from_int(0), Integer.from_int(1)]
  nothing = no_effects()
  everything = Effects { ..nothing, average: one }
  by_cause: Map<Text, Effects> = each(
    Map.of_pairs([("a", nothing)]),                     // It doesn't add up.
    Map.of_pairs([("b", everything)]),                  // The revised cause is missing.
    Map.of_pairs([("a", nothing), ("b", everything)]),  // The unchanged cause is blamed.
  )

  averages = Averages { denominator: one, old_forecast: zero, new_forecast: one, by_cause }
  Mixtures.average.answer_next(:ok(:averaged(averages)))
  expect explain(forecast("a"), 2030, Past {}, [
    single("a", "0", "1"),
    single("b", "1", "1"),
  ]) fails WrongAnswer {}
}

test "a year that Python doesn't answer for is neither explained nor withheld" {
  Mixtures.average.answer_next(each(:timed_out, :canceled, :malformed))
  expect explain(forecast("a"), 2030, Past {}, [single("a", "0", "1")]) fails NoAnswer {}
}

// Both a and b go from 0 to 1.
fn is_a_flagged(text: Str, percent: Size) -> Bool {
  causes = [single("a", "0", "1"), single("b", "0", "1")]
  :explained(found) = explain(forecast(text), 2030, Past {}, causes) else panic("it was withheld")
  found.contributions[0].is_flagged(percent)
}

test is_a_flagged {
  "a + b", 0              => false
  "b", 0                  => false
  "a * (3 + 2 * b)", 50   => false  // It adds 3 or 5, a span of exactly half the average.
  "a * (3 + 2 * b)", 49   => true
  "-a * (3 + 2 * b)", 50  => false
  "-a * (3 + 2 * b)", 49  => true
  "a * (1 - 2 * b)", 1000 => true  // It adds 1 or -1, which average to nothing.
}
