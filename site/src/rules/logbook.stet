// Everything that ever happened to the M.V. Adequate.
import ./calendar { Day, day_of }
import ./hull { Damage, Land }
import ./plating { Cell, cell_at, column_of, is_steel, row_of, steel_at }

// A mark is `length` cells long, and moves by `across` and `down` from each cell to the next.
table Mark | length: Int | across: Int | down: Int {
  chip     | 2           | 1           | 0
  graze    | 8           | 1           | 0
  gouge    | 4           | 1           | 1
  drip     | 9           | 0           | 1
}

// There are few shades of rust, so that they can be far apart. Gold is the visitor's alone.
pub table Shade | colour: Literal {
  ginger        | "#e28436"
  brick         | "#bc4f1d"
  umber         | "#853016"
  gold          | "#f4b62c"
}

// The colour in which a land's ground is hatched when the visitor has seized it.
pub table Dye | colour: Literal {
  red         | "#a3122e"
  blue        | "#1d4fb8"
  green       | "#1c7a4a"
  black       | "#24140e"
}

// Lands that ever touch need different shades. shades.tests finds any that lack them, and
// hatching.tests does the same for dyes.
table Incident | date: (Int, Int, Int) | place: (Int, Int) | mark: Mark | fatigue: u8 | shade: Shade
    | dye: Dye {
  bottle     | (1954, 6, 12)  | (216, 30) | :chip  | 35  | :ginger | :green
  quay       | (1955, 2, 3)   | (84, 40)  | :graze | 30  | :brick  | :blue
  other_quay | (1956, 1, 17)  | (138, 40) | :graze | 28  | :ginger | :green
  tug        | (1957, 5, 29)  | (14, 24)  | :gouge | 190 | :brick  | :red
  ladle      | (1958, 11, 4)  | (46, 14)  | :chip  | 250 | :ginger | :blue
  anchor     | (1960, 3, 21)  | (200, 17) | :gouge | 80  | :umber  | :blue
  shoal      | (1961, 10, 9)  | (186, 64) | :graze | 110 | :ginger | :blue
  scupper    | (1963, 7, 2)   | (166, 9)  | :drip  | 200 | :brick  | :red
  buoy       | (1968, 4, 19)  | (34, 56)  | :chip  | 110 | :ginger | :green
  barge      | (1970, 9, 8)   | (54, 44)  | :graze | 60  | :umber  | :black
  piano      | (1972, 12, 14) | (122, 10) | :gouge | 60  | :brick  | :red
  ice        | (1975, 1, 27)  | (208, 48) | :graze | 110 | :umber  | :black
  spanner    | (1979, 8, 6)   | (28, 9)   | :chip  | 120 | :umber  | :green
  lock       | (1982, 3, 15)  | (190, 38) | :graze | 90  | :brick  | :red
  trolley    | (1988, 10, 22) | (58, 66)  | :gouge | 30  | :ginger | :blue
  gull       | (1990, 6, 1)   | (228, 6)  | :chip  | 60  | :brick  | :black
  surveyor   | (1992, 4, 7)   | (128, 66) | :chip  | 10  | :brick  | :black
}

pub data Entry { land_name: Text, remark: Text, lunch: Text }

table entry_for(incident: Incident) -> (Str, Str, Str) {
  :bottle     => ("New Champagne", "Ship named, belatedly. Bottle broke at third attempt.", "Sandwiches")
  :quay       => ("Quaysia", "Bumped quay.", "Soup")
  :other_quay => ("Antiquaysia", "Bumped other quay.", "Same soup")
  :tug        => ("Tugoslavia", "Tug somewhat familiar.", "Mince")
  :ladle      => ("Ladelaide", "Cook lost ladle over side.", "No soup")
  :anchor     => ("Sri Anchor", "Anchor came up sideways.", "Rissoles")
  :shoal      => ("Portugoole", "Touched bottom off Goole. Not hard.", "Tripe")
  :scupper    => ("Dripoli", "Scupper dripping. Told bosun.", "Cold tongue")
  :buoy       => ("Buoyhemia", "Found buoy.", "Pilchards")
  :barge      => ("Bargentina", "Barge.", "Corned beef")
  :piano      => ("Pianotagonia", "Piano swung wide while loading. B flat.", "Liver")
  :ice        => ("Floerida", "Some ice.", "Salad, regrettably,")
  :spanner    => ("Hispannerola", "Second engineer no longer has his spanner.", "An egg")
  :lock       => ("Locksembourg", "Lock narrower than remembered.", "Macaroni")
  :trolley    => ("Trolleynesia", "Berthed on shopping trolley.", "Quiche, apparently,")
  :gull       => ("Gullgaria", "Gull dropped whelk.", "Whelk")
  :surveyor   => ("Tapmania", "Surveyor tapped hull to show it was sound.", "Crispbread")
}

const visitor_entry = Entry {
  land_name: "Yourope",
  remark: "Member of public seen near hull with key. Did not pursue.",
  lunch: "Scraps",
}

pub const logged_damage = Incident.all.map(incident => Damage {
  day: day_of(incident.date.0, incident.date.1, incident.date.2),
  cells: cells_marked(cell_at(incident.place.0, incident.place.1), incident.mark),
  fatigue: incident.fatigue,
})

// The visitor's scrape is added to the end of the list, whatever its date.
pub const visitor_land: Land = logged_damage.size

pub data Scrape { day: Day, cell: Cell }

pub fn Scrape.damage(self) -> Damage {
  // The damage is done when and where the visitor chose, and runs on for three feet at most.
  claim result.day == @day
  claim if is_steel(@cell) { result.cells.has(@cell) }
  claim every cell in result.cells {
    (column_of(cell) - column_of(@cell)).abs() <= 3 and (row_of(cell) - row_of(@cell)).abs() <= 3
  }

  Damage { day: @day, cells: cells_marked(@cell, :gouge), fatigue: 16 }
}

pub fn entry_of(land: Land) -> Entry {
  if land == visitor_land { return visitor_entry }
  (land_name, remark, lunch) = entry_for(Incident.all[land])
  Entry { land_name, remark, lunch }
}

pub fn name_of(land: Land) -> Text { entry_of(land).land_name }

pub fn shade_of(land: Land) -> Shade {
  if land == visitor_land { :gold } else { Incident.all[land].shade }
}

pub fn dye_of(victim: Land) -> Dye { Incident.all[victim].dye }

pub fn Entry.wording(self) -> Text { "{@remark} {@lunch} for lunch." }

fn cells_marked(start: Cell, mark: Mark) -> List<Cell> {
  List
    .filled_by(mark.length, i => i)
    .filter_map(i => steel_at(column_of(start) + i * mark.across, row_of(start) + i * mark.down))
}
