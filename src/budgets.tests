// Draws a whole made-up budget from a seed, and writes it out as the command's three files.
import random { Rng }

pub type Expression =
  | number(Text)
  | name(Text)
  | negated(Expression)
  | infix(Expression, symbol: Text, Expression)
  | extreme(function: Text, List<Expression>)
  | choice(Expression, symbol: Text, Expression, if_so: Expression, if_not: Expression)

pub data Definition { name: Text, expression: Expression }

pub const years = [2027, 2028]

// An assumption, with its values as they're written for each of the `years`.
pub data Input { name: Text, cause: Text, old_values: List<Text>, new_values: List<Text> }

pub data Budget { causes: List<Text>, inputs: List<Input>, formulas: List<Definition> }

// So few numbers often tie or make a divisor zero. Each has two spellings.
const numbers: List<List<Text>> = [
  ["0", "-0.0"],
  ["1", "100%"],
  ["2", "4/2"],
  ["3", "3.00"],
  ["-1", "-3/3"],
  ["0.5", "50%"],
  ["-2/3", "-200/3%"],
  ["2.25", "9/4"],
]

fn pick<T: Copy>(edit rng: Rng, items: [T]) -> T { items[rng.below(items.size)] }

// There are up to five causes, in any order, and up to three more assumptions among them.
pub fn draw(seed: u64) -> Budget {
  var rng = random.new(seed)
  var causes: List<Text> = ["Prices", "Caseload", "policy", "Pay & perks", "Économie"]
  rng.shuffle(edit causes)
  causes.truncate(pick(edit rng, [1, 2, 3, 3, 4, 4, 5]))

  var inputs = List<Input>()
  for at in 0..causes.size + rng.below(4) {
    cause = if at < causes.size { causes[at] } else { pick(edit rng, causes) }
    inputs.push(draw_input(edit rng, "x{at}", cause))
  }

  Budget { causes, formulas: draw_formulas(edit rng, inputs.map(input => input.name)), inputs }
}

fn draw_input(edit rng: Rng, name: Str, cause: Str) -> Input {
  var input = Input { name, cause, old_values: [], new_values: [] }
  for _ in years {
    old_number = pick(edit rng, numbers)
    new_number = if rng.chance(0.15) { old_number } else { pick(edit rng, numbers) }
    input.old_values.push(pick(edit rng, old_number))
    input.new_values.push(pick(edit rng, new_number))
  }

  input
}

// The forecast always uses two other formulas, and isn't always the last.
fn draw_formulas(edit rng: Rng, assumptions: [Text]) -> List<Definition> {
  var formulas = List<Definition>(), known = assumptions + ["year"]
  for name in ["base", "rate"] {
    formulas.push(Definition { name, expression: draw_expression(edit rng, known, assumptions, 2) })
    known.push(name)
  }

  rest = draw_expression(edit rng, known, assumptions, 2)
  forecast = Expression.infix(:infix(:name("base"), "*", :name("rate")), "+", rest)
  formulas.push(Definition { name: "forecast", expression: forecast })
  if rng.chance(0.3) {
    expression = draw_expression(edit rng, known + ["forecast"], assumptions, 1)
    formulas.push(Definition { name: "unused", expression })
  }

  formulas
}

// Only a number or one of the `assumptions` is an exponent, which keeps the powers small.
fn draw_expression(edit rng: Rng, known: [Text], assumptions: [Text], depth: Int) -> Expression {
  if depth == 0 { return draw_leaf(edit rng, known) }
  parts = List.filled_by(4, _ => draw_expression(edit rng, known, assumptions, depth - 1))
  match rng.below(16) {
    0 => :infix(parts[0], "/", parts[1])
    1 if rng.chance(0.3) => :infix(parts[0], "^", :name(pick(edit rng, assumptions)))
    1 => :infix(parts[0], "^", :number("{rng.between(-1, 3)}"))
    2 => :negated(parts[0])
    3..=4 => :extreme(pick(edit rng, ["min", "max"]), copy parts[..rng.between(2, 3)])
    5..=6 => {
      symbol = pick(edit rng, ["<", "<=", "=", "<>", ">=", ">"])
      :choice(parts[0], symbol, parts[1], parts[2], parts[3])
    }
    else => :infix(parts[0], pick(edit rng, ["+", "-", "*"]), parts[1])
  }
}

fn draw_leaf(edit rng: Rng, names: [Text]) -> Expression {
  if rng.chance(0.15) { :number(pick(edit rng, numbers)[0]) } else { :name(pick(edit rng, names)) }
}

fn written(expression: Expression) -> Text {
  match expression {
    :number(number) => "({number})"
    :name(name) => name
    :negated(inner) => "(-{written(inner)})"
    :infix(left, symbol, right) => "({written(left)} {symbol} {written(right)})"
    :extreme(function, parts) => "{function}({parts.map(part => written(part)).join(", ")})"
    :choice(left, symbol, right, if_so, if_not) =>
      "if({written(left)} {symbol} {written(right)}, {written(if_so)}, {written(if_not)})"
  }
}

pub fn Budget.inputs_of(self, cause: Str) -> List<Input> {
  @inputs.filter(input => input.cause == cause)
}

pub fn Budget.model_file(self) -> Text {
  causes =
    @causes.map(cause => "cause {cause}: {@inputs_of(cause).map(input => input.name).join(", ")}\n")
  formulas = @formulas.map(formula => "{formula.name} = {written(formula.expression)}\n")
  (causes + formulas).join("")
}

pub fn Budget.old_file(self) -> Text {
  "assumption,{years[0]},{years[1]}\n"
    + @inputs.map(input => "{input.name},{input.old_values.join(",")}\n").join("")
}

// Its rows and columns are the other way round from the old file's.
pub fn Budget.new_file(self) -> Text {
  "assumption,{years[1]},{years[0]}\n"
    + @inputs.reversed()
      .map(input => "{input.name},{input.new_values.reversed().join(",")}\n")
      .join("")
}
