// What the page knows, and the only ways to change it.
import ./rules/calendar { Day, day_of }
import ./rules/voyage { Voyage }

// The page opens on its best act.
const opening_day = day_of(1984, 5, 1)

var voyage = Voyage()
pub var day: Day = opening_day

pub live poster = @voyage.poster_on(@day)

pub fn go_to(chosen: Day) { @day = chosen }
