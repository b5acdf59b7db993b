// How far each land will go: the highest rank that it ever holds, and the first day that it does.
import ./calendar { Day, last_day }
import ./feats { Rank, rank_of }
import ./hull { Hull, Land }

pub data TopBilling { rank: Rank, day: Day }

// Returns none for a land that never has any rust.
pub fn top_billing_of(hull: Hull, land: Land) -> TopBilling? {
  var top: TopBilling? = none, greatest_area = 0
  for day, area in hull.areas_by_day(land) {
    if area <= greatest_area { continue }
    greatest_area = area
    if rank_of(area) is some(rank) and rank != top?.rank { top = TopBilling { rank, day } }
  }

  top
}

// A number to sort by. It's greater for a higher rank, and then for an earlier day.
pub fn prominence(top: TopBilling?) -> Int {
  best = top else return 0
  best.rank.least_area * (last_day + 1) - best.day
}
