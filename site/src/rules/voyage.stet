// The forty years from end to end, with or without the visitor's scrape, and the poster for any
// day.
import ./calendar { Day, last_day }
import ./chart { Chart, chart_on, depends_only_on_the_past, has_the_hulls_areas }
import ./damages { Bill }
import ./docks { coat_on }
import ./feats { Feat, fits_the_log, is_true, rank_of }
import ./hull {
  Damage, Hull, Land, area_on, has_come_back, is_scratched, retaken_ground_has_come_back,
  same_history_has_the_same_areas, traces_back_to_its_damage,
}
import ./logbook { Scrape, logged_damage, visitor_land }
import ./plating { Cell, cell_count }
import ./programme {
  Act, acts_until, book_acts, has_closing_act, is_booked, is_in_order, top_of_the_bill,
}
import ./spread { weather, weather_again }
import ./top_billing { TopBilling, is_kept, top_billing_of }

// `advertised` has the top billings of a voyage with no scrape, which stand until the scrape's day.
pub type Voyage {
  hull: Hull,
  pub readonly acts: List<Act>,
  pub readonly scrape: Scrape?,
  top_billings: List<TopBilling?>,
  advertised: List<TopBilling?>,
}
  // There is no damage but what's in the log, and one scrape at most.
  claim @hull.damage
    == if @scrape is some(scrape) { logged_damage + [scrape.damage()] } else { logged_damage }
  claim is_in_order(@acts) and has_closing_act(@acts)
  claim every act in @acts { fits_the_log(act.feat, @hull, act.day) }
  claim are_kept_until(last_day, @top_billings, @hull)
  claim if @scrape is some(scrape) {
    are_kept_until(scrape.day - 1, @advertised, @hull)
  } else {
    identical(@advertised, @top_billings)
  }

spec fn are_kept_until(end: Int, tops: [TopBilling?], hull: Hull) -> Bool {
  tops.size == visitor_land + 1 and every land in 0..=visitor_land {
    every day in 0..=last_day {
      if day <= end { is_kept(tops[land], day, area_on(hull, land, day)) }
    }
  }
}

// Everything that the poster is drawn from. It has only the acts and the scrape that have happened.
// Each land's top billing looks ahead, but knows nothing of a scrape that's still to come.
pub type Poster {
  pub readonly chart: Chart,
  pub readonly acts: List<Act>,
  pub readonly headliner: Feat,
  pub readonly scrape: Scrape?,
  pub readonly top_billings: List<TopBilling?>,
}
  claim is_true(@headliner, @chart)
  claim @top_billings.size == visitor_land + 1
  // No land's rank is above its top billing, and on that day it's the very rank.
  claim every land, top in @top_billings {
    if rank_of(@chart.area(land)) is some(now) {
      top is some(best) and now.least_area <= best.rank.least_area
    }
  }
  claim every land, top in @top_billings {
    if top is some(best) and best.day == @chart.day { rank_of(@chart.area(land)) == best.rank }
  }

pub fn Voyage.new() -> Voyage {
  hull = weather(logged_damage)
  acts = book_acts(hull, [], 0)
  top_billings = top_billings_of(hull)
  Voyage { hull, acts, scrape: none, top_billings, advertised: top_billings }
}

pub fn Voyage.with_scrape(self, scrape: Scrape) -> Voyage {
  require @scrape is none
  claim result.scrape == scrape

  hull = weather_again(@hull, scrape.damage())
  acts = book_acts(hull, @acts, scrape.day)

  // What was advertised stays true until the scrape, since no area differs before then.
  prove every land in 0..=visitor_land {
    every day in 0..scrape.day { area_on(hull, land, day) == area_on(@hull, land, day) }
  } by {
    same_history_has_the_same_areas(hull, @hull, scrape.day, land, day)
  }

  Voyage { hull, acts, scrape, top_billings: top_billings_of(hull), advertised: @advertised }
}

fn top_billings_of(hull: Hull) -> List<TopBilling?> {
  claim are_kept_until(last_day, result, hull)

  List.filled_by(visitor_land + 1, land => top_billing_of(hull, land))
}

pub fn Voyage.poster_on(self, day: Day) -> Poster {
  claim result.chart.day == day
  claim fits_the_log(result.headliner, @hull, day)
  claim every cell in 0..cell_count { result.chart.rust[cell] == @hull.rust_on(cell, day) }
  claim every cell in 0..cell_count { result.chart.drowned[cell] == @hull.drowned_on(cell, day) }
  claim every cell in 0..cell_count {
    result.chart.scratched[cell] == is_scratched(@hull, cell, day)
  }

  claim every number in 0..@acts.size {
    if is_booked(@acts, number, day) and result.headliner is :promotion(land, _) {
      @acts[number].feat is :promotion(booked, _) and booked == land
    }
  }

  // Unless a scrape is still to come, the top billings are true of the whole forty years.
  claim if result.scrape == @scrape { are_kept_until(last_day, result.top_billings, @hull) }

  chart = chart_on(@hull, day)
  acts = acts_until(@acts, day)
  headliner = top_of_the_bill(acts, chart)
  scrape = if @scrape is some(made) and made.day <= day { made } else { none }
  top_billings = if scrape is none { @advertised } else { @top_billings }
  prove every land in 0..=visitor_land { is_kept(top_billings[land], day, chart.area(land)) } by {
    has_the_hulls_areas(@hull, day, land)
  }

  Poster { chart, acts, headliner, scrape, top_billings }
}

pub proof fn scrape_changes_nothing_before_it(voyage: Voyage, scrape: Scrape, day: Day) {
  require voyage.scrape is none and day < scrape.day
  claim if voyage.with_scrape(scrape) returns scraped
      and scraped.poster_on(day) returns after
      and voyage.poster_on(day) returns before {
    identical(after, before)
  }

  if voyage.with_scrape(scrape) returns scraped {
    depends_only_on_the_past(scraped.hull, voyage.hull, scrape.damage(), day)
  }
}

// Rust that the painters haven't reached, or that they never covered, doesn't "rise again".
pub proof fn an_encore_has_come_through_the_paint(voyage: Voyage, day: Day) {
  claim if voyage.poster_on(day) returns poster and poster.headliner is :encore(land) {
    any cell in 0..cell_count { has_come_back(voyage.hull, land, cell, day) }
  }

  if voyage.poster_on(day) returns poster and poster.headliner is :encore(land) {
    prove every cell in 0..cell_count {
      if poster.chart.rust[cell]?.land == land and poster.chart.drowned[cell] == land {
        has_come_back(voyage.hull, land, cell, day)
      }
    } by {
      retaken_ground_has_come_back(voyage.hull, land, cell, day)
    }
  }
}

// What the poster's scrape has cost, against the same day of a voyage that has none.
pub fn Poster.bill(self, unscraped: Voyage) -> Bill? {
  require unscraped.scrape is none
  claim (result is none) == (@scrape is none)
  claim if result is some(bill) {
    bill.yourope() == @chart.area(visitor_land) and every cell in 0..cell_count {
      bill.victims[cell]
        == if @chart.land_at(cell) == visitor_land {
          unscraped.hull.rust_on(cell, @chart.day)?.land
        } else {
          none
        }
    }
  }

  claim if result is some(bill) {
    bill.yourope() + bill.let_loose + bill.changed_hands + bill.spared
      == range_list(0, cell_count)
        .count(cell => @chart.rust[cell]?.land != unscraped.hull.rust_on(cell, @chart.day)?.land)
  }

  if @scrape is none { return none }
  Bill(@chart, List.filled_by(cell_count, cell => unscraped.hull.rust_on(cell, @chart.day)?.land))
}

// The damage that founded this land, or tried to.
pub fn Poster.damage_behind(self, land: Land) -> Damage {
  if land != visitor_land { return logged_damage[land] }
  scrape = @scrape else panic("the visitor has no land before they scrape")
  scrape.damage()
}

// The date and the cross that go with a land, or with a direct hit, are those of the real damage.
pub proof fn a_poster_blames_the_right_damage(voyage: Voyage, day: Day, cell: Cell) {
  claim if voyage.poster_on(day) returns poster and poster.chart.rust[cell] is some(rust) {
    poster.damage_behind(rust.land) == voyage.hull.damage[rust.land]
  }

  claim if voyage.poster_on(day) returns poster and poster.headliner is :in_vain(incident, _, hit) {
    poster.damage_behind(incident).cells.has(hit)
  }

  if voyage.hull.rust_on(cell, day) is some(rust) {
    traces_back_to_its_damage(voyage.hull, coat_on(cell, day), cell, rust, rust.since)
  }
}
