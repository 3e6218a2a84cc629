import big { Integer }
import ./mixtures { Past }
import ./model
import ./samples { carried, forecast, single }

fn report(text: Str, causes: [Cause]) -> Text {
  match explanation.explain(forecast(text), 2030, Past {}, causes) {
    :explained(exact) => explained(2030, exact, :decimals(2), flag_above: 50)
    :withheld(mixture) => withheld(2030, causes, mixture)
  }
}

fn group(name: Str, members: [Cause]) -> Cause {
  Cause { name, assumptions: members.flat_map(member => member.assumptions) }
}

test "the largest cause comes first, with what was revised and what's flagged" {
  prices = group("Prices", [single("a", "10", "11"), single("b", "0", "1"), single("c", "1", "1")])
  expect report("(a + b * c) * d", [prices, group("Usage", [single("d", "200", "100")])]) == """
    2030: the forecast fell by 800.00
      Old forecast   2,000.00
        Usage       -1,100.00  d: 200 to 100
      * Prices        +300.00  a: 10 to 11
                               b: 0 to 1
      New forecast   1,200.00
      * Prices depends heavily on the other causes. Its effect ranges between:
          +200.00  if applied after Usage
          +400.00  if applied first

    """
}

test "equal causes get equal figures, and rounding has its own line" {
  causes = [single("c", "1", "1.0"), single("b", "0", "1"), single("a", "0", "1")]
  expect report("(a + b) / 3", causes) == """
    2030: the forecast rose by 0.67
      Old forecast   0.00
        a           +0.33  a: 0 to 1
        b           +0.33  b: 0 to 1
        c            0.00  unchanged
        (rounding)  +0.01
      New forecast   0.67

    """
}

test "a change too small to print isn't called none" {
  causes = [single("a", "0", "1"), single("b", "0", "1")]
  expect report("a - b", causes).starts_with("2030: the forecast didn't move\n")
  expect report("a / 1000", causes).starts_with("2030: the forecast moved by less than 0.01\n")
}

test "a withheld year shows the mixture, and no figures" {
  rates = group("Rates", [single("b", "4%", "5%"), single("c", "1", "2")])
  expect report("c / (a - b)", [single("d", "7", "7"), single("a", "5%", "6%"), rates]) == """
    2030: withheld, because forecast divides by zero in this mixture
      Rates  new        b = 5%
                        c = 2
      a      old        a = 5%
      d      unchanged  d = 7

    """
}

test "earlier revisions follow an assumption's line for this year, or take its place" {
  both = carried("a", ["1", "1", "1", "1"], ["2", "1", "2", "2"])
  only_earlier = carried("b", ["1", "1"], ["2", "1"])
  respelled = carried("c", ["0.5", "1"], ["50%", "1"])
  expect reasons_for(group("All", [both, respelled, only_earlier, single("d", "3", "4")])) == [
    "a: 1 to 2",
    "a: revised earlier, in 2027, 2029",
    "b: revised earlier, in 2029",
    "d: 3 to 4",
  ]
  expect reasons_for(only_earlier) == ["b: revised earlier, in 2029"]
  expect reasons_for(respelled) == ["unchanged"]
}

test "a name with `and` in it isn't read as two causes" {
  causes = [single("a", "0", "1"), group("Pay and perks", [single("b", "0", "1")])]
  expect report("a * b", causes).contains("+1.00  if applied after \"Pay and perks\"\n")
}

// Every name of up to three of these words.
fn names_from(words: [Text]) -> List<Text> {
  pairs = words.flat_map(first => words.map(second => "{first} {second}"))
  words + pairs + pairs.flat_map(pair => words.map(last => "{pair} {last}"))
}

test "no name that a model accepts makes a steady cause look flagged, or look like rounding" {
  name = each(names_from(["B", "*", "*B", "(rounding)", "\u{a0}"]))
  parsed = model.parse("cause {name}: a\nforecast = a") catch _ {
    expect not name.starts_with("B")
    return
  }

  row = report("a", [group(parsed.groups[0].cause, [single("a", "0", "1")])]).lines()[2].trim()
  expect not row.starts_with("*") and not row.starts_with("(rounding)  ")
}

test "a note never reads the same for two different lists of causes" {
  names = names_from(["a", "and", "\"a", "a\"", "\""])
  lists = names.map(name => copy [name][..])
    + names.flat_map(first => names.map(second => copy [first, second][..]))
  amount = Integer.from_int(0)
  notes = lists.map(after_causes => place_in_order(Effect { amount, after_causes }))
  expect Set.of(notes).size == lists.size
}
