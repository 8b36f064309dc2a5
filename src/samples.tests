// Builds the values that several test files need, from labels that are known to be good.
import ./call_numbers { CallNumber, Range }

pub fn call_number(label: Str) -> CallNumber {
  CallNumber.parse(label) else panic("not a call number")
}

pub fn range(first: Str, last: Str) -> Range {
  Range.of(call_number(first), call_number(last)) else panic("a backward range")
}
