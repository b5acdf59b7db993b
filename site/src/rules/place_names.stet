// Capes and seas are named in the order that they're discovered.

const capes: List<Text> = [
  "Cape of Mild Hope", "Cape Rissole", "Moot Point", "Cape Tuesday", "Point Taken",
  "Cape Adequate", "The Bosun's Elbow", "Cape Overtime", "Sore Point", "Cape Lukewarm",
  "Dumpling Head", "Cape Unforeseen", "Point of Order", "Cape Gravy", "Cape Notwithstanding",
  "The Purser's Nose", "Cape Semolina", "Minor Point", "Cape Wear", "Cape Tear", "Damp Ness",
  "Cape Deductible", "Cabbage Head", "Cape Pending", "Sticking Point", "Cape Elevenses",
  "Dull Ness", "Cape Sundry", "Cape Thereabouts", "No Point",
]

const seas: List<Text> = [
  "The Mediocre Sea", "The Sea of Tolerability", "The Tepid Sea", "The Sea of Undercoat",
  "The Sea of Tapioca", "The Not Very Red Sea", "The Sea of Small Print", "The Semi-Gloss Sea",
  "The Brown Windsor Sea", "The Sea of Second Helpings", "The Wait-and Sea", "The Remaining Sea",
]

pub fn cape_name(number: Size) -> Text { numbered(capes, number) }
pub fn sea_name(number: Size) -> Text { numbered(seas, number) }

pub fn without_article(name: Str) -> Text { name.strip_prefix("The ") else name }

fn numbered(names: [Text], number: Size) -> Text {
  name = names[number % names.size]
  if number < names.size { name } else { name + ", Again".repeat(number / names.size) }
}

expect cape_name(0) == "Cape of Mild Hope"
expect sea_name(seas.size) == "The Mediocre Sea, Again"
