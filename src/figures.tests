import ./fraction { Fraction }
import ./plain_formulas

// A year with two causes, in counts of 1/denominator.
data Sample { denominator: Denominator, start: i16, first: i16, second: i16, span: u16 }
type Denominator = Int where 1 <= it <= 360

fn Sample.figures(self) -> Figures {
  Figures {
    denominator: Product.of(Integer.from_int(@denominator)),
    old_forecast: Integer.from_int(@start),
    new_forecast: Integer.from_int(Int(@start) + @first + @second),
    amounts: [Integer.from_int(@first), Integer.from_int(@second)],
    spans: [Integer.from_int(@span), Integer.from_int(0)],
  }
}

fn Figures.as_fractions(self) -> List<Fraction> {
  ([@old_forecast] + @amounts + [@new_forecast] + @spans).map(numerator => Fraction {
    numerator,
    denominator: @denominator.number,
  })
}

test "years with different denominators are added exactly" {
  thirds = Sample { denominator: 3, start: 3, first: -1, second: 0, span: 2 }.figures()
  seventieths = Sample { denominator: 70, start: 70, first: -9, second: -13, span: 1 }.figures()
  expect "{Figures.sum([thirds, seventieths]).as_fractions()}"
    == "[2, -97/210, -13/70, 142/105, 143/210, 0]"
}

test "a sum agrees with adding each figure a year at a time" (first: Sample, rest: List<Sample>) {
  years = ([first] + rest).map(sample => sample.figures())
  for at, figure in Figures.sum(years).as_fractions() {
    var expected = Fraction.whole(0)
    for year in years {
      expected = plain_formulas.sum(expected, year.as_fractions()[at])
    }

    expect figure.has_value_of(expected)
  }
}
