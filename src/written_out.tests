// Writes a budget's earlier years out in full, as an analyst would have to without `previous`.
import ./budgets { Budget, Definition, Expression, Input, years }

// Returns a budget that doesn't look back, and whose every year stands for the year at `last`.
pub fn up_to(last: Int, budget: Budget) -> Budget {
  var whole = Budget { causes: budget.causes, inputs: [], formulas: [] }
  for at in 0..=last {
    for input in budget.inputs {
      whole.inputs.push(Input {
        name: dated(input.name, at),
        cause: input.cause,
        old_values: List.filled(years.size, input.old_values[at]),
        new_values: List.filled(years.size, input.new_values[at]),
      })
    }

    for formula in budget.formulas {
      whole.formulas.push(Definition {
        name: dated(formula.name, at),
        expression: in_year(at, formula.expression),
      })
    }
  }

  whole.formulas.push(Definition { name: "forecast", expression: :name(dated("forecast", last)) })
  whole
}

fn dated(name: Str, at: Int) -> Text { "{name}_{years[at]}" }

fn in_year(at: Int, expression: Expression) -> Expression {
  match expression {
    :number(_) => expression
    :name(name) => if name == "year" { :number("{years[at]}") } else { :name(dated(name, at)) }
    :negated(inner) => :negated(in_year(at, inner))
    :infix(left, symbol, right) => :infix(in_year(at, left), symbol, in_year(at, right))
    :extreme(function, parts) => :extreme(function, parts.map(part => in_year(at, part)))
    :choice(left, symbol, right, if_so, if_not) => :choice(
      in_year(at, left),
      symbol,
      in_year(at, right),
      in_year(at, if_so),
      in_year(at, if_not),
    )
    :previous(name, first) => if at == 0 { in_year(at, first) } else { :name(dated(name, at - 1)) }
  }
}
