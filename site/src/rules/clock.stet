// Times of day. Every time in a plan is a number of minutes from the midnight before the class, so
// a dough that's begun the evening before has a negative one.

pub const minutes_a_day = 24 * 60

// A time that can be typed into a field, which is on the day of the class.
pub type Time = Int where 0 <= it < minutes_a_day

pub fn at(hour: Int, minute: Int) -> Time {
  require 0 <= hour < 24 and 0 <= minute < 60

  hour * 60 + minute
}

// What a 24-hour clock shows, whichever day it is.
pub fn face(time: Int) -> Text {
  minutes = time.floor_mod(minutes_a_day)
  "{(minutes / 60).zero_pad(2)}:{(minutes % 60).zero_pad(2)}"
}

// The time, and its day if that isn't the day of the class.
pub fn text(time: Int) -> Text {
  days = time.floor_div(minutes_a_day)
  match days {
    0 => face(time)
    -1 => "{face(time)} the day before"
    1 => "{face(time)} the next day"
    else => "{face(time)}, {days.abs()} days {if days < 0 { "before" } else { "later" }}"
  }
}

pub fn span(from: Int, until: Int) -> Text { "{text(from)}–{text(until)}" }

pub fn length(minutes: Int) -> Text {
  if minutes < 60 { return "{minutes} min" }
  if minutes % 60 == 0 { "{minutes / 60} h" } else { "{minutes / 60} h {minutes % 60} min" }
}

test "a time on another day says which" {
  expect text(at(9, 5)) == "09:05"
  expect text(0) == "00:00"
  expect text(-1) == "23:59 the day before"
  expect text(-1440) == "00:00 the day before"
  expect text(-1441) == "23:59, 2 days before"
  expect text(1440) == "00:00 the next day"
}

test "every minute from three days before to three days after reads as a clock would" {
  days = [
    ", 3 days before", ", 2 days before", " the day before", "", " the next day", ", 2 days later",
    ", 3 days later",
  ]
  var time = -3 * 1440
  for day in days {
    for hour in 0..24 {
      for minute in 0..60 {
        expect text(time) == "{hour / 10}{hour % 10}:{minute / 10}{minute % 10}{day}"
        time += 1
      }
    }
  }
}

expect [0, 59, 60, 135].map(length) == ["0 min", "59 min", "1 h", "2 h 15 min"]
