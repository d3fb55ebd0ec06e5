// What the forms share: checking a field, and going between a time field and minutes.
import time { TimeOfDay }
import unicode
import ./rules/clock { Time }

// What's wrong with a form, and the id of the field to mend.
pub data Problem { field: Text, message: Text }

pub fn filled(text: Str, field: Str, message: Str) -> Text {
  trimmed = unicode.trim(text)
  if trimmed.is_empty() { fail Problem { field, message } }
  trimmed
}

pub fn within(number: Int?, low: Int, high: Int, field: Str, what: Str) -> Int {
  if number is some(entered) and low <= entered <= high { return entered }
  fail Problem { field, message: "{what} has to be from {low} to {high}." }
}

pub fn time_of_day(minutes: Time) -> TimeOfDay {
  TimeOfDay.from_ms_since_midnight(minutes * 60_000)
}

pub fn minutes_of(entered: TimeOfDay) -> Time { clock.at(entered.hour, entered.minute) }
