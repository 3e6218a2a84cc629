import ./fraction { Fraction }
import ./samples { forecast, single }

fn contributions(text: Str, causes: [Cause]) -> List<Text> {
  :explained(found) = explain(forecast(text), 2030, causes) else panic("it was withheld")
  found.contributions.map(each => {
    amount = Fraction { numerator: each.amount, denominator: found.denominator }
    "{each.cause.name} {amount}"
  })
}

test "an unchanged cause contributes zero, however its value is spelled" {
  causes = [single("c", "0.5", "50%"), single("b", "1", "2"), single("a", "1", "2")]
  expect contributions("a * b * c", causes) == ["a 3/4", "b 3/4", "c 0"]
}

test "nothing is revised" {
  expect contributions("a", [single("a", "1", "1")]) == ["a 0"]
}

test "an unchanged assumption makes no difference to the cause that it's grouped with" {
  a = single("a", "2", "3")
  b = single("b", "5", "7")
  c = single("c", "11", "11")
  with_a = [Cause { ..a, assumptions: a.assumptions + c.assumptions }, b]
  with_b = [a, Cause { ..b, assumptions: b.assumptions + c.assumptions }]
  expect contributions("a * b * c", each(with_a, with_b)) == ["a 66", "b 55"]
}

test "the same mixture is shown whichever cause is given first" {
  a = single("a", "0", "1")
  b = single("b", "0", "1")
  expect explain(forecast("1 / (a + b - 1)"), 2030, each([a, b], [b, a])) is :withheld(mixture)
    and mixture.new_causes == ["a"]
}

test "a wrong answer from Python is refused" {
  [zero, one] = [Integer.from_int(0), Integer.from_int(1)]
  by_cause: Map<Text, Integer> = each(
    Map.of_pairs([("a", zero)]),              // It doesn't add up.
    Map.of_pairs([("b", one)]),               // The revised cause is missing.
    Map.of_pairs([("a", zero), ("b", one)]),  // The unchanged cause is blamed.
  )

  averages = Averages { denominator: one, old_forecast: zero, new_forecast: one, by_cause }
  Mixtures.average.answer_next(:ok(:averaged(averages)))
  expect explain(forecast("a"), 2030, [
    single("a", "0", "1"),
    single("b", "1", "1"),
  ]) fails WrongAnswer {}
}
