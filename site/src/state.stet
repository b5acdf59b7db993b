// What the page knows, and the only ways to change it.
import ./rules/calendar { Day }
import ./rules/chart { chart_on }
import ./rules/logbook { logged_damage }
import ./rules/spread { weather }

var hull = weather(logged_damage)
pub var day: Day = 11_000

pub live chart = chart_on(@hull, @day)

pub fn go_to(chosen: Day) { @day = chosen }
