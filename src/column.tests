import ./explanation
import ./mixtures { Past }
import ./samples { forecast, single }

// Both a and b go from 0 to 1.
fn in_cents(text: Str) -> Text {
  causes = [single("a", "0", "1"), single("b", "0", "1")]
  :explained(exact) =
    explanation.explain(forecast(text), 2030, Past {}, causes) else panic("it was withheld")
  column = Column.of(Figures.of(exact), Integer.from_int(100))
  "{column.old_forecast} {column.amounts} {column.rounding} {column.new_forecast}"
}

test in_cents {
  "5 + a - 2 * b"    => "500 [100, -200] 0 400"
  "(a + b) / 3"      => "0 [33, 33] 1 67"
  "a * b / 100"      => "0 [1, 1] -1 1"
  "-a * b / 100"     => "0 [-1, -1] 1 -1"
  "0.004 + a / 1000" => "0 [0, 0] 1 1"
}
