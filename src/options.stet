// The command line. The comments on Options and its fields are what --help prints.
import cli
import ./notation { Notation }
import ./product { Product }

// Divides the change in a budget forecast among its revised assumptions. MODEL has the causes and
// the formulas. OLD and NEW are CSV files, with a row for each assumption and a column for each
// year.
pub data Options {
  model: cli.File,
  old_set: cli.File,
  new_set: cli.File,
  decimals: u8 = 2,       // round the figures to N decimal places
  exact: Bool,            // print the figures as fractions, with no rounding
  flag_above: Size = 50,  // flag a cause whose effects span more than this share of their average
  total: Bool,            // end with the total of the years that both sets cover
}

pub Options is cli.Cli {
  model as "MODEL",
  old_set as "OLD",
  new_set as "NEW",
  decimals as "--decimals N",
  flag_above as "--flag-above PERCENT"
}

pub fn Options.notation(self, denominator: Product) -> Notation {
  if @exact { :fractions(denominator) } else { :decimals(@decimals) }
}
