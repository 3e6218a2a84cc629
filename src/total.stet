// The total of the years that both sets cover, made from what was already found for each.
import ./explanation { Explanation }
import ./figures { Figures }

pub data CauseInYear { name: Text, is_revised: Bool, is_starred: Bool }

// What the total needs from an explained year. `causes` lines up with the figures' amounts.
pub data Summary { year: Int, figures: Figures, causes: List<CauseInYear> }

pub fn Summary.of(year: Int, exact: Explanation, flag_above: Size) -> Summary {
  Summary {
    year,
    figures: Figures.of(exact),
    causes: exact.contributions.map(each => CauseInYear {
      name: each.cause.name,
      is_revised: each.cause.is_revised(),
      is_starred: each.depends_heavily(flag_above),
    }),
  }
}

pub data CauseInTotal { name: Text, is_revised: Bool, starred_in: List<Int> }

pub data Total { years: List<Int>, figures: Figures, causes: List<CauseInTotal> }

pub fn Total.of(summaries: [Summary]) -> Total {
  require not summaries.is_empty()
  require summaries.all(each => each.names() == summaries[0].names())

  Total {
    years: summaries.map(each => each.year),
    figures: Figures.sum(summaries.map(each => each.figures)),
    causes: List.filled_by(summaries[0].causes.size, at => CauseInTotal {
      name: summaries[0].causes[at].name,
      is_revised: summaries.any(each => each.causes[at].is_revised),
      starred_in: summaries.filter(each => each.causes[at].is_starred).map(each => each.year),
    }),
  }
}

fn Summary.names(self) -> List<Text> { @causes.map(cause => cause.name) }
