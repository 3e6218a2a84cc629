// Input that's refused with code 2, and input much like it that isn't.
import server/scenarios { CommandResult, run_command }
import /src/main { Files, funds_per_place, refusal }

// Both sets have one assumption, which is 1 in each of their years.
fn over_years(formula: Str, old_years: Str, new_years: Str) -> Files {
  Files {
    model: "cause A: a\nforecast = {formula}",
    old_set: set_of_ones(old_years),
    new_set: set_of_ones(new_years),
  }
}

fn set_of_ones(years: Str) -> Text {
  "assumption,{years}\na{",1".repeat(years.split(',').count())}"
}

// Everything that Unicode counts as the end of a line. Editors differ on all but the first two.
const line_ends: List<Text> = [
  "\n",
  "\r\n",
  "\r",
  "\u{b}",
  "\u{c}",
  "\u{85}",
  "\u{2028}",
  "\u{2029}",
]

// A copy of the text for each of its lines, in which just that line has this end.
fn with_one_line_end(text: Str, line_end: Str) -> List<Text> {
  List.filled_by(text.lines().size, changed => {
    var edited = ""
    for at, line in text.lines() {
      edited.add("{line}{if at == changed { line_end } else { "\n" }}")
    }

    edited
  })
}

test "bad input is refused before anything is printed" with scenarios {
  funds_per_place.on_machine(() => {
    expect run_command("m.model old.csv x") == refusal("x: no such file or folder")
  })

  expect Files { ..funds_per_place, model: "\nforecast = 1 +" }.run()
    == refusal("m.model:2:15: expected a number, a name or (")
  expect Files { ..funds_per_place, old_set: "assumption,2027\nfunds,1\nrent,1" }.run()
    == refusal("old.csv:3: \"rent\" isn't in any cause")
  expect Files { ..funds_per_place, new_set: "assumption,2027\nfunds,1\nopen,1" }.run()
    == refusal("new.csv: there's no row for closed")
  expect Files { ..funds_per_place, new_set: "assumption,2030\nfunds,1\nopen,1\nclosed,0" }.run()
    == refusal("old.csv and new.csv have no year in common")
  expect funds_per_place.run("--decimals -1").exit_code == 2
}

test "sets that share no year are refused" with scenarios {
  model = "cause Prices: rent\nforecast = rent\n"
  old_set = "assumption,2026\nrent,1200\n"
  new_set = "assumption,2027\nrent,1260\n"
  expect Files { model, old_set, new_set }.run()
    == refusal("old.csv and new.csv have no year in common")
}

test "two causes can't differ only in case" with scenarios {
  model = "cause Prices: rent\ncause prices: fee\nforecast = rent + fee\n"
  old_set = "assumption,2027\nrent,1200\nfee,80\n"
  new_set = "assumption,2027\nrent,1260\nfee,85\n"
  expect Files { model, old_set, new_set }.run()
    == refusal("m.model:2:6: there's already a cause named prices")
}

test "a thousands separator in a formula is refused" with scenarios {
  model = "cause Prices: rent\nforecast = min(rent, 1,500)\n"
  old_set = "assumption,2027\nrent,1200\n"
  new_set = "assumption,2027\nrent,1390\n"
  advice = "remove the comma or put a space after it"
  expect Files { model, old_set, new_set }.run()
    == refusal("m.model:2:23: this looks like a thousands separator: {advice}")
}

test "a ruled line in a formula is refused" with scenarios {
  model = """
    cause Benefits: benefits, admin
    cause Fees: fees
    forecast = benefits
        + admin
        ---------  # subtotal
        - fees
    """
  old_set = "assumption,2027\nbenefits,1000\nadmin,50\nfees,100\n"
  new_set = "assumption,2027\nbenefits,1000\nadmin,50\nfees,150\n"
  advice = "remove it or put # before it"
  expect Files { model, old_set, new_set }.run()
    == refusal("m.model:5:5: a line of dashes would be read as minus signs: {advice}")
}

test "other commas and dashes still work" with scenarios {
  model = """
    # ---------- in dollars, such as 1,500
    cause Prices: x1
    cause Fees: fees
    capped = min(x1,500) + max(0,1000) + if(x1<450,1,0) + max(0, 100)
    forecast = capped--2
        -
        fees
    """
  old_set = "assumption,2027\nx1,400\nfees,100\n"
  new_set = "assumption,2027\nx1,600\nfees,150\n"
  stdout = """
    2027: the forecast rose by 49.00
      Old forecast  1,403.00
        Prices        +99.00  x1: 400 to 600
        Fees          -50.00  fees: 100 to 150
      New forecast  1,452.00

    """

  expect Files { model, old_set, new_set }.run() == CommandResult { stdout }
}

test "files are read as editors and spreadsheets save them" with scenarios {
  model = "\u{feff}# Meals\r\ncause Prices: price\r\ncause Caseload: pupils\r\nforecast = price  # a meal\r\n    * pupils\r\n"
  old_set = "\u{feff},2028,2027\r\n\"pupils\",200,100\r\n,,\r\nprice, 2.50 ,2\r\n"
  new_set = "Spring forecast,2027,2028\nprice,3,5/2\n\npupils,100,220"
  stdout = """
    2027: the forecast rose by 100.00
      Old forecast   200.00
        Prices      +100.00  price: 2 to 3
        Caseload       0.00  unchanged
      New forecast   300.00

    2028: the forecast rose by 50.00
      Old forecast  500.00
        Caseload    +50.00  pupils: 200 to 220
        Prices        0.00  unchanged
      New forecast  550.00

    """

  expect Files { model, old_set, new_set }.run() == CommandResult { stdout }
}

test "however a line of a file ends, the report is the same or the file is refused" with scenarios {
  model = """
    # Places
    cause Funding: funds  # in dollars
    cause Places: open,  # at the year's start
      closed
    forecast = funds  # for each place
      / open  # less those that closed
      - closed
    # The end

    """

  files = Files { ..funds_per_place, model }
  expected = files.run()
  expect expected.exit_code == 0
  for kind, line_end in line_ends {
    edits = with_one_line_end(files.model, line_end).map(text => Files { ..files, model: text })
      + with_one_line_end(files.old_set, line_end).map(text => Files { ..files, old_set: text })
      + with_one_line_end(files.new_set, line_end).map(text => Files { ..files, new_set: text })
    for edited in edits {
      run = edited.run()
      expect run == expected or (kind >= 2 and run.exit_code == 2 and run.stdout == "")
    }
  }
}

test "a model that looks back at an unknown name is refused" with scenarios {
  model = "cause Policy: deficit\ndebt = previous(balance, 0) + deficit\nforecast = debt\n"
  old_set = "assumption,2027\ndeficit,1\n"
  new_set = "assumption,2027\ndeficit,2\n"
  expect Files { model, old_set, new_set }.run()
    == refusal("m.model:2:17: previous needs the name of an assumption or a formula, not balance")
}

test "to look back, both sets have to begin in the same year and skip none" with scenarios {
  rule = "the model uses previous, so both sets have to begin in the same year and skip none"
  (old_years, new_years, gaps) = each(
    ("2026,2027,2028", "2027,2028,2029", "new.csv lacks 2026"),
    ("2028", "2028,2027,2026", "old.csv lacks 2026"),
    ("2027,2029", "2027,2028,2029", "old.csv lacks 2028"),
    ("2027", "2033,2030,2028,2027", "new.csv lacks 2029"),  // That's past the end of the old set.
    ("2027,2028,2030", "2028,2030", "old.csv lacks 2029 and new.csv lacks 2027"),
    ("0,9223372036854775807", "0", "old.csv lacks 1"),
  )

  for formula in ["previous(a, 0)", "if(1 < 2, a, previous(forecast, 0))"] {
    expect over_years(formula, old_years, new_years).run() == refusal("{gaps}: {rule}")
  }

  expect over_years("a", old_years, new_years).run().exit_code == 0
}

test "sets that share no year are told which one they need in order to look back" with scenarios {
  run = over_years("previous(a, 0)", "2020,2021", "2030").run()
  expect run.exit_code == 2 and run.stderr.starts_with("forecast-moved: new.csv lacks 2020: ")
}

test "a model that looks back takes columns in any order, and a longer set" with scenarios {
  run = over_years("previous(a, 0)", "2029,2027,2030,2028", "2028,2027").run()
  expect run.exit_code == 0 and run.stdout.count("didn't move") == 2
  expect run.stdout.count("not compared") == 2
}
