// Draws a whole made-up budget from a seed, and writes it out as the command's three files.
import random { Rng }

pub type Expression =
  | number(Text)
  | name(Text)
  | negated(Expression)
  | infix(Expression, symbol: Text, Expression)
  | extreme(function: Text, List<Expression>)
  | choice(Expression, symbol: Text, Expression, if_so: Expression, if_not: Expression)
  | previous(name: Text, first: Expression)

pub data Definition { name: Text, expression: Expression }

pub const years = [2027, 2028, 2029]

// An assumption, with its values as they're written for each of the `years`.
pub data Input { name: Text, cause: Text, old_values: List<Text>, new_values: List<Text> }

pub data Budget { causes: List<Text>, inputs: List<Input>, formulas: List<Definition> }

// So few numbers often tie or make a divisor zero. Each has two spellings.
const numbers: List<List<Text>> = [
  ["0", "-0.0"],
  ["1", "100%"],
  ["2", "4/2"],
  ["3", "3.00"],
  ["-1", "-3/3"],
  ["0.5", "50%"],
  ["-2/3", "-200/3%"],
  ["2.25", "9/4"],
]

fn pick<T: Copy>(edit rng: Rng, items: [T]) -> T { items[rng.below(items.size)] }

// There are up to five causes, in any order, and up to three more assumptions among them.
pub fn draw(seed: u64, may_look_back: Bool) -> Budget {
  var rng = random.new(seed)
  var causes: List<Text> = ["Prices", "Caseload", "policy", "Pay & perks", "Économie"]
  rng.shuffle(edit causes)
  causes.truncate(pick(edit rng, [1, 2, 3, 3, 4, 4, 5]))

  var inputs = List<Input>()
  for at in 0..causes.size + rng.below(4) {
    cause = if at < causes.size { causes[at] } else { pick(edit rng, causes) }
    inputs.push(draw_input(edit rng, "x{at}", cause))
  }

  formulas = draw_formulas(edit rng, inputs.map(input => input.name), may_look_back)
  Budget { causes, formulas, inputs }
}

fn draw_input(edit rng: Rng, name: Str, cause: Str) -> Input {
  var input = Input { name, cause, old_values: [], new_values: [] }
  for _ in years {
    old_number = pick(edit rng, numbers)
    new_number = if rng.chance(0.15) { old_number } else { pick(edit rng, numbers) }
    input.old_values.push(pick(edit rng, old_number))
    input.new_values.push(pick(edit rng, new_number))
  }

  input
}

// The names that an expression may use. Only a number or one of the `assumptions` is an exponent,
// which keeps the powers small.
data Names { known: List<Text>, assumptions: List<Text>, for_previous: List<Text> }

// The forecast always uses two other formulas, and isn't always the last.
fn draw_formulas(edit rng: Rng, assumptions: [Text], may_look_back: Bool) -> List<Definition> {
  var names = Names { known: assumptions + ["year"], assumptions, for_previous: [] }
  if may_look_back {
    names.for_previous = [pick(edit rng, assumptions), "base", "rate", "forecast"]
  }

  var formulas = List<Definition>()
  for name in ["base", "rate"] {
    formulas.push(Definition { name, expression: draw_expression(edit rng, names, 2) })
    names.known.push(name)
  }

  rest = draw_expression(edit rng, names, 2)
  forecast = Expression.infix(:infix(:name("base"), "*", :name("rate")), "+", rest)
  formulas.push(Definition { name: "forecast", expression: forecast })
  if rng.chance(0.3) {
    names.known.push("forecast")
    formulas.push(Definition { name: "unused", expression: draw_expression(edit rng, names, 1) })
  }

  formulas
}

// A budget whose forecast is any one of eight short formulas. Each can look back at any name, so
// what the forecast uses may be above it, below it, or in a circle.
pub fn draw_tangled(seed: u64) -> Budget {
  var budget = Budget { ..draw(seed, may_look_back: false), formulas: [] }, rng = random.new(seed)
  var formulas: List<Text> = ["forecast", "a", "b", "c", "d", "e", "f", "g"]
  rng.shuffle(edit formulas)

  assumptions = budget.inputs.map(input => input.name)
  var names = Names { known: assumptions, assumptions, for_previous: assumptions + formulas }
  for name in formulas {
    var expression = draw_expression(edit rng, names, rng.below(2))
    if rng.chance(0.5) { expression = :previous(pick(edit rng, formulas), expression) }
    budget.formulas.push(Definition { name, expression })
    names.known.push(name)
  }

  rng.shuffle(edit budget.inputs)
  budget
}

// A product of three causes, each revised a little, up in some years and down in others. So a
// cause is mostly steady in each year, and its years often nearly cancel.
pub fn draw_offsetting(seed: u64) -> Budget {
  var rng = random.new(seed), budget = Budget { causes: ["A", "B", "C"], inputs: [], formulas: [] }
  for at, cause in budget.causes {
    var input = Input { name: "x{at}", cause, old_values: [], new_values: [] }
    for _ in years {
      input.old_values.push("{rng.between(9, 11)}/7")
      input.new_values.push("{rng.between(8, 12)}/7")
    }

    budget.inputs.push(input)
  }

  product =
    Expression.infix(:infix(:name("x0"), "*", :name("x1")), pick(edit rng, ["*", "/"]), :name("x2"))
  Budget { ..budget, formulas: [Definition { name: "forecast", expression: product }] }
}

fn draw_expression(edit rng: Rng, names: Names, depth: Int) -> Expression {
  if not names.for_previous.is_empty() and rng.chance(0.12) {
    return :previous(pick(edit rng, names.for_previous), draw_expression(edit rng, names, depth))
  }

  if depth == 0 { return draw_leaf(edit rng, names.known) }
  parts = List.filled_by(4, _ => draw_expression(edit rng, names, depth - 1))
  match rng.below(16) {
    0 => :infix(parts[0], "/", parts[1])
    1 if rng.chance(0.3) => :infix(parts[0], "^", :name(pick(edit rng, names.assumptions)))
    1 => :infix(parts[0], "^", :number("{rng.between(-1, 3)}"))
    2 => :negated(parts[0])
    3..=4 => :extreme(pick(edit rng, ["min", "max"]), copy parts[..rng.between(2, 3)])
    5..=6 => {
      symbol = pick(edit rng, ["<", "<=", "=", "<>", ">=", ">"])
      :choice(parts[0], symbol, parts[1], parts[2], parts[3])
    }
    else => :infix(parts[0], pick(edit rng, ["+", "-", "*"]), parts[1])
  }
}

fn draw_leaf(edit rng: Rng, names: [Text]) -> Expression {
  if rng.chance(0.15) { :number(pick(edit rng, numbers)[0]) } else { :name(pick(edit rng, names)) }
}

fn written(expression: Expression) -> Text {
  match expression {
    :number(number) => "({number})"
    :name(name) => name
    :negated(inner) => "(-{written(inner)})"
    :infix(left, symbol, right) => "({written(left)} {symbol} {written(right)})"
    :extreme(function, parts) => "{function}({parts.map(part => written(part)).join(", ")})"
    :choice(left, symbol, right, if_so, if_not) =>
      "if({written(left)} {symbol} {written(right)}, {written(if_so)}, {written(if_not)})"
    :previous(name, first) => "previous({name}, {written(first)})"
  }
}

pub fn Budget.inputs_of(self, cause: Str) -> List<Input> {
  @inputs.filter(input => input.cause == cause)
}

pub fn Budget.model_file(self) -> Text {
  causes =
    @causes.map(cause => "cause {cause}: {@inputs_of(cause).map(input => input.name).join(", ")}\n")
  formulas = @formulas.map(formula => "{formula.name} = {written(formula.expression)}\n")
  (causes + formulas).join("")
}

pub fn Budget.old_file(self) -> Text {
  "assumption,{years[0]},{years[1]},{years[2]}\n"
    + @inputs.map(input => "{input.name},{input.old_values.join(",")}\n").join("")
}

// Its rows and columns are the other way round from the old file's.
pub fn Budget.new_file(self) -> Text {
  "assumption,{years[2]},{years[1]},{years[0]}\n"
    + @inputs.reversed()
      .map(input => "{input.name},{input.new_values.reversed().join(",")}\n")
      .join("")
}
