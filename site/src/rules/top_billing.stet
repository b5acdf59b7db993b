// How far each land will go: the highest rank that it ever holds, and the first day that it does.
import ./calendar { Day, last_day }
import ./feats { Rank, rank_of }
import ./hull { Hull, Land, area_on }

pub data TopBilling { rank: Rank, day: Day }

// What a top billing promises of a day on which the land has this area. The land has that rank on
// its day, and on no earlier one, and never has a higher. With no top billing, it has no rust.
pub spec fn is_kept(top: TopBilling?, day: Day, area: Int) -> Bool {
  best = top else return area == 0
  now = rank_of(area)?.least_area else 0
  if day < best.day { return now < best.rank.least_area }
  if day == best.day { rank_of(area) == best.rank } else { now <= best.rank.least_area }
}

// Returns none for a land that never has any rust.
pub fn top_billing_of(hull: Hull, land: Land) -> TopBilling? {
  claim every day in 0..=last_day { is_kept(result, day, area_on(hull, land, day)) }

  var top: TopBilling? = none, greatest_area = 0
  areas = hull.areas_by_day(land)
  for day, area in areas {
    invariant greatest_area >= 0 and top?.rank == rank_of(greatest_area)
    invariant if top is some(best) { best.day < day }
    invariant every past in 0..day {
      areas[past] <= greatest_area and is_kept(top, past, areas[past])
    }

    if area <= greatest_area { continue }
    greatest_area = area
    if rank_of(area) is some(rank) and rank != top?.rank { top = TopBilling { rank, day } }
  }

  top
}

// A number to sort by. It's greater for a higher rank, and then for an earlier day.
pub fn prominence(top: TopBilling?) -> Int {
  best = top else return 0
  best.rank.least_area * (last_day + 1) - best.day
}

pub proof fn prominence_goes_by_rank_and_then_day(a: TopBilling, b: TopBilling) {
  claim (prominence(a) > prominence(b))
    == (a.rank.least_area > b.rank.least_area or (a.rank == b.rank and a.day < b.day))
  claim prominence(a) > prominence(none)
}
