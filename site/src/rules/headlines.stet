// What the poster shouts about each feat, and what the log mutters underneath.
import ./calendar { Day }
import ./docks { days_in_dock, dock_days, newest_coat }
import ./feats { Feat, Landmark, Rank, Share }
import ./geography { is_on_shore_of }
import ./hull { Land }
import ./logbook { entry_of, name_of, visitor_land }
import ./place_names { cape_name, sea_name, without_article }
import ./voyage { Poster }

pub data Headline { news: Text, flourish: Text }
pub data LogEntry { day: Day, wording: Text }

const debut_flourishes: List<Text> = [
  "a nation in miniature", "first time on any hull", "direct from the scene of the accident",
  "alive, and faintly orange", "engaged at no expense whatever", "patrons are asked to squint",
  "never before exhibited",
]

const touch_flourishes: List<Text> = [
  "blindfolded",
  "silence is requested",
  "with no previous introduction",
  "at several inches a year",
  "the nervous may look away",
]

const cape_flourishes: List<Text> = [
  "unsupported on three sides", "no wires, no mirrors", "in defiance of the paint",
  "see it jut before your very eyes", "a marvel of protrusion",
]

const sea_flourishes: List<Text> = [
  "escape is thought impossible",
  "genuine paint, in captivity",
  "do not feed the sea",
]

const encore_flourishes: List<Text> = [
  "they said it was painted for good", "by popular demand", "by overwhelming popular demand",
  "the great underpaint escape", "in a blistering performance",
]

pub fn headline_for(feat: Feat) -> Headline {
  match feat {
    :spotless => bill("Not one speck of rust", "for a strictly limited season")
    :deluge => bill("The known world will now drown", "two men, one brush")
    :debut(land) if land == visitor_land =>
      bill("Introducing {name_of(land)}", "a volunteer from the audience")
    :debut(land) => bill("Introducing {name_of(land)}", pick(debut_flourishes, land))
    :in_vain(_, land, _) =>
      bill("{name_of(land)} takes a direct hit", "and, being rust, feels nothing")
    :encore(land) => bill("{name_of(land)} rises again", pick(encore_flourishes, land))
    :promotion(land, rank) => bill("{name_of(land)} is now {rank.title}", rank_flourish(rank))
    :touch(border) => bill(
      "{name_of(border.land)} meets {name_of(border.other_land)}",
      pick(touch_flourishes, border.land + border.other_land),
    )
    :hemispheres(_) => bill("Two hemispheres will now touch,", "without a net")
    :cape(_, number) =>
      bill("The daring {without_article(cape_name(number))}", pick(cape_flourishes, number))
    :sea(_, number) => bill("{sea_name(number)} is surrounded", pick(sea_flourishes, number))
    :arrival(land, landmark, _) => bill("{name_of(land)} {stunt(landmark).0}", stunt(landmark).1)
    :share(share) => bill("Over {portion(share)} of the ship is rust", "and still she floats")
    :reign(land) => bill("Held over: {name_of(land)}", "the largest land in the world")
    :finale(land) => bill("{name_of(land)} takes a bow", "the greatest rust on earth")
  }
}

fn bill(news: Str, flourish: Str) -> Headline { Headline { news, flourish } }
fn pick(choices: [Text], number: Int) -> Text { choices[number % choices.size] }

table rank_flourish(rank: Rank) -> Str {
  :speck or :duchy => "visible from the cheap seats"
  :kingdom         => "as ignored by the crowned heads of Europe"
  :continent       => "raised on salt water alone"
  :empire          => "on which the paint never sets"
}

table stunt(landmark: Landmark) -> (Str, Str) {
  :keel      => ("dives to the keel", "in a single breath")
  :rail      => ("climbs to the rail", "without a ladder")
  :load_line => ("bites the load line", "in full view of the Board of Trade")
  :ship_name => ("eats the ship's name", "one letter at a time")
  :stem      => ("balances on the bow", "at a steady nine knots")
}

table portion(share: Share) -> Str {
  :quarter        => "a quarter"
  :half           => "half"
  :three_quarters => "three quarters"
}

const launch_entry = "Launched. Floated. Boiled ham for lunch."

// What the mate wrote on entering each dry dock, and on leaving it.
const dock_entries: List<(Text, Text)> = [
  ("Dry dock. Painting her blue. Pie ashore for lunch.", "Painted over it. Kippers for lunch."),
  ("Dry dock. Green was cheaper. Fondue for lunch.", "Painted over it again. Spam for lunch."),
  (
    "Dry dock. Blue was cheaper. Cup of soup for lunch.",
    "Painted over it, as usual. Toast for lunch.",
  ),
]

// The entries in the log that account for the poster's headline.
pub fn causes(poster: Poster) -> List<LogEntry> {
  // An inland sea is blamed on one land, which is on its shore that day.
  claim if poster.headliner is :sea(sea, _) {
    sea.water_on(poster.chart) is some(water) and any land: Land {
      is_on_shore_of(land, water, poster.chart) and result == [founding(poster, land)]
    }
  }

  dock = newest_coat(poster.chart.day) - 1
  match poster.headliner {
    :spotless if dock < 0 => [LogEntry { day: 0, wording: launch_entry }]
    :spotless => [leaving_dock(dock)]
    :deluge => [LogEntry { day: dock_days[dock], wording: dock_entries[dock].0 }]
    :encore(land) => [founding(poster, land), leaving_dock(dock)]
    :in_vain(incident, land, _) => [founding(poster, land), founding(poster, incident)]
    :touch(border) | :hemispheres(border) => [
      founding(poster, border.land),
      founding(poster, border.other_land),
    ]
    :cape(cape, _) => [founding(poster, cape.land)]
    :sea(sea, _) => [founding(poster, sea.land)]
    :share(_) => poster.chart.lands()[..1].map(land => founding(poster, land))
    :debut(land) | :promotion(land, _) | :arrival(land, _, _) | :reign(land) | :finale(land) => [
      founding(poster, land),
    ]
  }
}

pub fn founding(poster: Poster, land: Land) -> LogEntry {
  LogEntry { day: poster.damage_behind(land).day, wording: entry_of(land).wording() }
}

fn leaving_dock(dock: Int) -> LogEntry {
  LogEntry { day: dock_days[dock] + days_in_dock, wording: dock_entries[dock].1 }
}
