// The warnings on standard error. None of them changes the report or the exit code.
import io
import tasks
import ./cause { Cause }
import ./model { Model }

fn warn(message: Str) { io.print_error("forecast-moved: {message}") }

pub fn warn_of_unused_assumptions(model: Model) {
  for name in model.unused_assumptions() { warn("the forecast doesn't use {name}") }
}

// Each revised cause at least doubles the work, and from about here even a short formula takes more
// than a few seconds a year.
const many_causes = 16

pub fn warn_if_many_causes(year: Int, causes: [Cause]) {
  count = causes.count(cause => cause.is_revised())
  if count >= many_causes {
    warn("{year} has {count} revised causes, so its 2^{count} mixtures may take a long time")
  }
}

const slow_year = 5s

// Warns about the first year of a run that's slow, and about no later one.
pub type SlowYearTimer { has_warned: Bool }

pub fn SlowYearTimer.new() -> SlowYearTimer { SlowYearTimer { has_warned: false } }

// Runs a year's work, and warns as soon as it has been slow. The work has to wait or yield, or the
// warning would be held up until it ends.
pub fn SlowYearTimer.watch<R, E>(edit self, year: Int, work: fn() -> R fails E) -> R {
  if @has_warned { return work() }

  (answer, was_slow) = tasks.all(
    () => {
      done = work()
      tasks.cancel_siblings()
      done
    },
    () => {
      if tasks.sleep(slow_year) is not :woke { return false }
      warn("{year} is slow to work out exactly, and the run may take very long; see README.md")
      true
    },
  )

  @has_warned = was_slow
  answer
}
