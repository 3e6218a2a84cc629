// Which years an undefined formula withholds, and what's shown in their place.
import server/scenarios { CommandResult }
import /src/main { Files }

test "only the year with an undefined mixture is withheld" with scenarios {
  model = "cause Opening: open\ncause Closing: closed\nforecast = 6 / (open - closed)"
  old_set = "assumption,2028,2027,2026\nopen,3,3,3\nclosed,1,1,1\n"
  new_set = "assumption,2027,2028,2029\nopen,5,4,1\nclosed,3,1,1\n"
  stdout = """
    2026: not compared, because only the old assumptions cover it

    2027: withheld, because forecast divides by zero in this mixture
      Closing  new  closed = 3
      Opening  old  open = 3

    2028: the forecast fell by 1.00
      Old forecast   3.00
        Opening     -1.00  open: 3 to 4
        Closing      0.00  unchanged
      New forecast   2.00

    2029: not compared, because only the new assumptions cover it

    """

  expect Files { model, old_set, new_set }.run() == CommandResult { exit_code: 1, stdout }
}

test "a power that isn't whole withholds its year" with scenarios {
  model = """
    cause Term: term
    cause Rates: rate
    cause Volume: loans
    forecast = loans * (1 + rate) ^ term
    """
  old_set = "assumption,2027,2028\nterm,2,2\nrate,10%,10%\nloans,100,100\n"
  new_set = "assumption,2027,2028\nterm,2.5,3\nrate,20%,10%\nloans,100,100\n"
  stdout = """
    2027: withheld, because forecast raises a number to a power that isn't whole in this mixture
      Rates   old        rate = 10%
      Term    new        term = 2.5
      Volume  unchanged  loans = 100

    2028: the forecast rose by 12.10
      Old forecast  121.00
        Term        +12.10  term: 2 to 3
        Rates         0.00  unchanged
        Volume        0.00  unchanged
      New forecast  133.10

    """

  expect Files { model, old_set, new_set }.run() == CommandResult { exit_code: 1, stdout }
}

test "an undefined value withholds each year that reads it" with scenarios {
  model = """
    cause Funding: budget
    cause Caseload: people
    rate = budget / people
    reserve = previous(reserve, 0) + rate
    forecast = reserve
    """
  old_set = "assumption,2027,2028,2029\nbudget,100,100,100\npeople,10,10,10\n"
  new_set = "assumption,2027,2028,2029\nbudget,120,100,100\npeople,10,0,10\n"
  stdout = """
    2027: the forecast rose by 2.00
      Old forecast  10.00
        Funding     +2.00  budget: 100 to 120
        Caseload     0.00  unchanged
      New forecast  12.00

    2028: withheld, because rate divides by zero in this mixture
      Caseload  new  people = 0
      Funding   old  budget = 100

    2029: withheld, because rate divides by zero in 2028 in this mixture
      Caseload  new  people = 10
      Funding   old  budget = 100

    """

  expect Files { model, old_set, new_set }.run() == CommandResult { exit_code: 1, stdout }
}

test "a year that never reads an undefined value is explained" with scenarios {
  model = """
    cause Funding: budget
    cause Caseload: people
    rate = budget / people
    spent = previous(spent, 0) + budget
    forecast = spent + previous(rate, 0)
    """
  old_set = "assumption,2027,2028,2029\nbudget,100,100,100\npeople,10,10,10\n"
  new_set = "assumption,2027,2028,2029\nbudget,120,100,100\npeople,0,10,10\n"
  stdout = """
    2027: withheld, because rate divides by zero in this mixture
      Caseload  new  people = 0
      Funding   old  budget = 100

    2028: withheld, because rate divides by zero in 2027 in this mixture
      Caseload  new  people = 10
      Funding   old  budget = 100

    2029: the forecast rose by 20.00
      Old forecast  310.00
        Funding     +20.00  budget: revised earlier, in 2027
        Caseload      0.00  people: revised earlier, in 2027
      New forecast  330.00

    """

  expect Files { model, old_set, new_set }.run() == CommandResult { exit_code: 1, stdout }
}

test "a side formula withholds a year and the total, but a branch that isn't chosen doesn't"
    with scenarios {
  model = """
    cause Funding: budget
    cause Caseload: people, staff
    forecast = if(people = 0, 0, budget / people) + staff
    workload = people / staff
    """
  old_set = "assumption,2027,2028\nbudget,100,100\npeople,10,10\nstaff,2,2\n"
  new_set = "assumption,2027,2028\nbudget,100,120\npeople,0,10\nstaff,2,0\n"
  stdout = """
    2027: the forecast fell by 10.00
      Old forecast   12.00
        Caseload    -10.00  people: 10 to 0
        Funding       0.00  unchanged
      New forecast    2.00

    2028: withheld, because workload divides by zero in this mixture
      Caseload  new  people = 10
                     staff = 0
      Funding   old  budget = 100

    Total of 2 years, 2027 to 2028: withheld, because 2028 is withheld

    """

  expect Files { model, old_set, new_set }.run("--total") == CommandResult { exit_code: 1, stdout }
}

test "a total is withheld if any of its years is" with scenarios {
  model = "cause A: a\nforecast = 1 / a"
  old_set = "assumption,2026,2027,2028,2029\na,0,1,1,1"
  (new_set, total) = each(
    ("year,2027,2028,2029\na,2,0,2", "3 years, 2027 to 2029: withheld, because 2028 is"),
    ("year,2029,2028,2027\na,0,2,0", "3 years, 2027 to 2029: withheld, because 2027, 2029 are"),
    ("year,2026,2030\na,1,1", "1 year, 2026: withheld, because 2026 is"),
  )

  stdout = Files { model, old_set, new_set }.run().stdout + "\nTotal of {total} withheld\n"
  expect Files { model, old_set, new_set }.run("--total") == CommandResult { exit_code: 1, stdout }
}

test "a total is withheld though the years on both sides are explained" with scenarios {
  model = "cause Funding: budget\ncause Caseload: people\nforecast = budget / people\n"
  old_set = "assumption,2027,2028,2029\nbudget,100,100,100\npeople,10,10,10\n"
  new_set = "assumption,2027,2028,2029\nbudget,120,120,120\npeople,10,0,10\n"
  stdout = """
    2027: the forecast rose by 2.00
      Old forecast  10.00
        Funding     +2.00  budget: 100 to 120
        Caseload     0.00  unchanged
      New forecast  12.00

    2028: withheld, because forecast divides by zero in this mixture
      Caseload  new  people = 0
      Funding   old  budget = 100

    2029: the forecast rose by 2.00
      Old forecast  10.00
        Funding     +2.00  budget: 100 to 120
        Caseload     0.00  unchanged
      New forecast  12.00

    Total of 3 years, 2027 to 2029: withheld, because 2028 is withheld

    """

  expect Files { model, old_set, new_set }.run("--total") == CommandResult { exit_code: 1, stdout }
}
