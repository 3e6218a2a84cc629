// A cause of the change in one year: a group of assumptions, each with its old and its new value.
import ./fraction { Fraction, are_equal }

// `written` is the analyst's own spelling, which the report repeats.
pub data Value { number: Fraction, written: Text }

pub data Assumption { name: Text, old_value: Value, new_value: Value }
pub data Cause { name: Text, assumptions: List<Assumption> }

pub fn Assumption.is_revised(self) -> Bool {
  claim result == not are_equal(@old_value.number, @new_value.number)

  not @old_value.number.has_value_of(@new_value.number)
}

pub spec fn is_unchanged(cause: Cause) -> Bool {
  every each in cause.assumptions { are_equal(each.old_value.number, each.new_value.number) }
}

pub fn Cause.is_revised(self) -> Bool {
  claim result == not is_unchanged(self)

  @assumptions.any(assumption => assumption.is_revised())
}
