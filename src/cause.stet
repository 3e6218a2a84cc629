// A cause of the change in one year: a group of assumptions, each with its old and its new value.
import ./fraction { Fraction, are_equal }

// `written` is the analyst's own spelling, which the report repeats.
pub data Value { number: Fraction, written: Text }

pub data EarlierYear { year: Int, old_number: Fraction, new_number: Fraction }

pub data Assumption {
  name: Text,
  old_value: Value,
  new_value: Value,
  earlier: List<EarlierYear> = [],  // Every year before this one if it's carried, and else none.
}

pub data Cause { name: Text, assumptions: List<Assumption> }

pub fn Assumption.is_revised_this_year(self) -> Bool {
  claim result == not are_equal(@old_value.number, @new_value.number)

  not @old_value.number.has_value_of(@new_value.number)
}

pub fn Assumption.years_revised_earlier(self) -> List<Int> {
  claim result == @earlier
    .filter(each => not are_equal(each.old_number, each.new_number))
    .map(each => each.year)

  @earlier.filter(each => not each.old_number.has_value_of(each.new_number)).map(each => each.year)
}

pub spec fn was_never_revised(assumption: Assumption) -> Bool {
  are_equal(assumption.old_value.number, assumption.new_value.number)
    and every each in assumption.earlier { are_equal(each.old_number, each.new_number) }
}

pub spec fn is_unchanged(cause: Cause) -> Bool {
  every each in cause.assumptions { was_never_revised(each) }
}

pub fn Cause.is_revised(self) -> Bool {
  claim result == not is_unchanged(self)

  @assumptions.any(
    each => each.is_revised_this_year() or not each.years_revised_earlier().is_empty()
  )
}
