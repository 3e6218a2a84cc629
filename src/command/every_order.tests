// Each year's whole report, compared with a plain version that tries every order of the causes.
import server/scenarios
import /src/budgets
import /src/main { Files, unpadded_lines }
import /src/plain_report

// Returns the report's lines, without their padding.
fn compare_with_plain_version(seed: u64, may_look_back: Bool, flag_above: u8) -> List<Text> {
  budget = budgets.draw(seed, may_look_back)
  expected = plain_report.lines(budget, flag_above)
  run = Files.of(budget).run("--exact --flag-above {flag_above}")
  expect unpadded_lines(run.stdout) == expected
  expect run.exit_code == if expected.any(line => line.contains("withheld")) { 1 } else { 0 }
  expect run.stderr == plain_report.warnings(budget)
  expected
}

test "a budget's report agrees with applying its causes in every order" (
  seed: u64,
  may_look_back: Bool,
  flag_above: u8,
) with scenarios {
  _ = compare_with_plain_version(seed, may_look_back, flag_above)
}

test "200 budgets agree with the plain version, and between them have every kind of line"
    with scenarios {
  var lines = List<Text>()
  for seed in 0..200 {
    lines.append(compare_with_plain_version(u64(seed), may_look_back: false, flag_above: 50))
  }

  for words in [
    "rose by", "fell by", "didn't move", "0 unchanged", "if applied first", "if applied after",
    " and ", "because base", "because rate", "because forecast", "divides by zero", "isn't whole",
    " new x", " old x",
  ] {
    expect lines.any(line => line.contains(words))
  }
}

test "200 budgets that look back agree too, and have every kind of line that looking back adds"
    with scenarios {
  var lines = List<Text>()
  for seed in 0..200 {
    lines.append(compare_with_plain_version(u64(seed), may_look_back: true, flag_above: 50))
  }

  for words in [
    "revised earlier, in 2028",
    "revised earlier, in 2027, 2028",
    "zero in 2027",
    "zero in 2028",
    "whole in 2027",
  ] {
    expect lines.any(line => line.contains(words))
  }

  expect lines.any(line => line.contains(" 0 x") and line.contains("revised earlier"))
}
