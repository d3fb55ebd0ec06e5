// The plan that the page shows, and what follows from it.
import ./example
import ./rules/timetable
import ./rules/warnings

pub var kitchen = example.class()

pub live firings = @kitchen.ovens.map(oven => timetable.firings(oven, @kitchen.lesson.opens))
pub live all_warnings = warnings.in_kitchen(@kitchen)
