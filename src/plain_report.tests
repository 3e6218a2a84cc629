// A plain version of the report with --exact, which applies the causes in every order. All that it
// shares with the command is reading and printing one number. Its lines aren't padded.
import ./budgets { Budget, Input, years }
import ./fraction { Fraction }
import ./plain_formulas {
  Forecast, Mixed, compare, difference, is_carried, leads_to, magnitude, number, product, sum,
}

// One year of a budget. A mixture is the sorted names of the causes that have their new values.
data Year { budget: Budget, at: Int, forecasts: Map<List<Text>, Forecast> }

fn years_of(budget: Budget) -> List<Year> {
  List.filled_by(years.size, at => {
    forecasts = Map.of(
      mixtures_of(budget),
      mixture => (mixture, Mixed { budget, new_causes: mixture, at }.forecast()),
    )
    Year { budget, at, forecasts }
  })
}

pub fn lines(budget: Budget, flag_above: Int) -> List<Text> {
  var all = List<Text>()
  for at, year in years_of(budget) {
    if at > 0 { all.push("") }
    all.append(year.withheld() else year.explained(flag_above))
  }

  all
}

// What goes to standard error.
pub fn warnings(budget: Budget) -> Text {
  budget.inputs
    .map(input => input.name)
    .sorted()
    .filter(name => not leads_to(budget, "forecast", name))
    .map(name => "forecast-moved: the forecast doesn't use {name}\n")
    .join("")
}

pub fn orders_of<T: Copy + Equal>(items: [T]) -> List<List<T>> {
  if items.is_empty() { return [[]] }
  items.flat_map(
    first => orders_of(items.filter(item => item != first)).map(rest => [first] + rest)
  )
}

fn mixtures_of(budget: Budget) -> List<List<Text>> {
  var mixtures = Set<List<Text>>()
  for order in orders_of(budget.causes) {
    for count in 0..=order.size { mixtures.add(order[..count].sorted()) }
  }

  mixtures.keys()
}

fn simplest_first(mixtures: [List<Text>]) -> List<List<Text>> {
  mixtures.sorted().sorted_by(mixture => mixture.size)
}

fn Year.value(self, input: Input, mixture: [Text]) -> Text {
  if mixture.has(input.cause) { input.new_values[@at] } else { input.old_values[@at] }
}

fn Year.try_forecast(self, mixture: [Text]) -> Forecast {
  @forecasts.get(mixture.sorted()) else panic("every mixture was worked out")
}

fn Year.forecast(self, mixture: [Text]) -> Fraction {
  :defined(amount) = @try_forecast(mixture) else panic("the year wasn't withheld")
  amount
}

fn is_revised(input: Input, at: Int) -> Bool {
  compare(number(input.old_values[at]), number(input.new_values[at])) != 0
}

fn Year.revisions(self, cause: Str) -> List<Text> {
  var found = List<Text>()
  for input in @budget.inputs_of(cause) {
    if is_revised(input, @at) {
      found.push("{input.name}: {input.old_values[@at]} to {input.new_values[@at]}")
    }

    earlier = List.filled_by(@at, at => at).filter(at => is_revised(input, at))
    if is_carried(@budget, input.name) and not earlier.is_empty() {
      found.push("{input.name}: revised earlier, in {earlier.map(at => "{years[at]}").join(", ")}")
    }
  }

  found
}

fn Year.withheld(self) -> List<Text>? {
  for mixture in simplest_first(@forecasts.keys()) {
    :undefined(why) = @try_forecast(mixture) else continue
    var report: List<Text> = ["{years[@at]}: withheld, because {why} in this mixture"]
    for cause in @budget.causes.sorted() {
      version = if @revisions(cause).is_empty() {
        "unchanged"
      } else if mixture.has(cause) {
        "new"
      } else {
        "old"
      }

      values = @budget.inputs_of(cause).map(input => "{input.name} = {@value(input, mixture)}")
      report.append(labeled("{cause} {version}", values))
    }

    return report
  }

  none
}

data Effect { amount: Fraction, after: List<Text> }
data Share { cause: Text, average: Fraction, lowest: Effect, highest: Effect }

fn Year.share(self, cause: Str) -> Share {
  earlier = orders_of(@budget.causes).map(order => {
    place = order.find(cause) else panic("an order has every cause")
    order[..place].sorted()
  })

  effects = simplest_first(earlier).map(after => {
    Effect { amount: difference(@forecast(after + [cause]), @forecast(after)), after }
  })

  var total = Fraction.whole(0), lowest = effects[0], highest = effects[0]
  for effect in effects {
    total = sum(total, effect.amount)
    if compare(effect.amount, lowest.amount) < 0 { lowest = effect }
    if compare(effect.amount, highest.amount) > 0 { highest = effect }
  }

  Share { cause, average: product(total, number("1/{effects.size}")), lowest, highest }
}

fn is_wide(span: Fraction, average: Fraction, flag_above: Int) -> Bool {
  compare(span, product(number("{flag_above}%"), magnitude(average))) > 0
}

fn Share.span(self) -> Fraction { difference(@highest.amount, @lowest.amount) }
fn Share.is_flagged(self, flag_above: Int) -> Bool { is_wide(@span(), @average, flag_above) }

fn Year.explained(self, flag_above: Int) -> List<Text> {
  (old_forecast, new_forecast) = (@forecast([]), @forecast(@budget.causes))
  var shares = @budget.causes.sorted().map(cause => @share(cause))
  shares.sort_with((a, b) => compare(magnitude(a.average), magnitude(b.average)) > 0)

  var rows = List<Text>(), notes = List<Text>()
  for share in shares {
    is_flagged = share.is_flagged(flag_above)
    label = "{if is_flagged { "* " } else { "" }}{share.cause} {signed(share.average)}"
    revisions = @revisions(share.cause)
    rows.append(labeled(label, if revisions.is_empty() { ["unchanged"] } else { revisions }))
    if is_flagged {
      notes.push("* {share.cause} depends heavily on the other causes. Its effect ranges between:")
      notes.extend([share.lowest.line(), share.highest.line()])
    }
  }

  heading = "{years[@at]}: the forecast {movement(difference(new_forecast, old_forecast))}"
  [heading, "Old forecast {old_forecast}"] + rows + ["New forecast {new_forecast}"] + notes
}

// The table that --total adds.
pub fn total_lines(budget: Budget, flag_above: Int) -> List<Text> {
  all = years_of(budget)
  heading = "Total of 3 years, 2027 to 2029:"
  withheld = all.filter(year => year.withheld() is not none).map(year => "{years[year.at]}")
  if not withheld.is_empty() {
    verb = if withheld.size > 1 { "are" } else { "is" }
    return ["{heading} withheld, because {withheld.join(", ")} {verb} withheld"]
  }

  old_forecast = add_up(all.map(year => year.forecast([])))
  new_forecast = add_up(all.map(year => year.forecast(budget.causes)))
  var totals =
    budget.causes.sorted().map(cause => (cause, add_up(all.map(year => year.share(cause).average))))
  totals.sort_with((a, b) => compare(magnitude(a.1), magnitude(b.1)) > 0)

  var rows = List<Text>(), notes = List<Text>()
  for (cause, amount) in totals {
    var row = "{cause} {signed(amount)}"
    if all.all(year => year.revisions(cause).is_empty()) { row.add(" unchanged") }
    starred = all.filter(year => year.share(cause).is_flagged(flag_above))
    if not starred.is_empty() {
      row = "* {row}"
      when = starred.map(year => "{years[year.at]}").join(", ")
      notes.push("* {cause} depends heavily on the other causes in {when}.")
    } else if is_wide(add_up(all.map(year => year.share(cause).span())), amount, flag_above) {
      row = "* {row}"
      notes.push(
        "* {cause} may depend heavily on the other causes, since its years offset each other."
      )
    }

    rows.push(row)
  }

  change = movement(difference(new_forecast, old_forecast))
  ["{heading} the forecast {change}", "Old forecast {old_forecast}"]
    + rows
    + ["New forecast {new_forecast}"]
    + notes
}

// The causes whose effect on all the years together depends heavily on the order. This applies the
// causes to the whole window, and never looks at one year's span. No year may be withheld.
pub fn unsteady_in_total(budget: Budget, flag_above: Int) -> List<Text> {
  all = years_of(budget)
  budget.causes.filter(cause => {
    var effects = orders_of(budget.causes).map(order => {
      after = order[..order.find(cause) else panic("an order has every cause")]
      add_up(all.map(year => difference(year.forecast(after + [cause]), year.forecast(after))))
    })

    effects.sort_with((a, b) => compare(a, b) < 0)
    average = product(add_up(effects), number("1/{effects.size}"))
    is_wide(difference(effects[effects.size - 1], effects[0]), average, flag_above)
  })
}

fn add_up(amounts: [Fraction]) -> Fraction {
  var total = Fraction.whole(0)
  for amount in amounts { total = sum(total, amount) }
  total
}

fn Effect.line(self) -> Text {
  place = if @after.is_empty() { "first" } else { "after {@after.join(" and ")}" }
  "{signed(@amount)} if applied {place}"
}

fn movement(change: Fraction) -> Text {
  match change.numerator.sign() {
    0 => "didn't move"
    1 => "rose by {change}"
    else => "fell by {magnitude(change)}"
  }
}

fn signed(amount: Fraction) -> Text {
  if amount.numerator.sign() > 0 { "+{amount}" } else { "{amount}" }
}

fn labeled(label: Str, details: [Text]) -> List<Text> { ["{label} {details[0]}"] + details[1..] }
