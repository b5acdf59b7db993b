// A Tuscan alphabet, cut for this poster. Capitals are 100 high, with the top at 0.

// `parts` are SVG paths that overlap to make the letter. A diamond is set half way up at each of
// `gems`.
pub data Glyph { width: Int, parts: List<Text>, gems: List<Int> = [] }

// A thick upright, with forked ends and a spur on each side.
fn stem(x: Int) -> Text {
  "M{x - 10} 0q14 0 22 6q8-6 22-6v13q-10 0-10 11v18l7 8l-7 8v18q0 11 10 11v13q-14 0-22-6q-8 6-22 6"
    + "v-13q10 0 10-11v-18l-7-8l7-8v-18q0-11-10-11z"
}

fn top_serif(x: Int, width: Int) -> Text { "M{x} 0h{width}v13H{x}z" }
fn foot_serif(x: Int, width: Int) -> Text { "M{x} 87h{width}v13H{x}z" }

const thin_stem = "M0 0H21V76q0 11 10 11v13H0V87q10 0 10-11V24q0-11-10-11z"
const top_arm = "M34 0H76V36H66Q65 12 48 12H34z"
const middle_arm = "M34 45H44Q50 45 50 34H58V66H50Q50 55 44 55H34z"
const bottom_arm = "M34 100H77V62H67Q66 88 48 88H34z"

const crescent =
  "M42 102Q9 102 7 58l-7-8l7-8Q9-2 42-2Q56-2 63 8L70 0H78V37H68Q63 10 47 10Q31 10 31 50"

const ring = "M44-2Q79-2 81 42l7 8l-7 8Q79 102 44 102Q9 102 7 58l-7-8l7-8Q9-2 44-2z"
  + "M44 10Q31 10 31 50Q31 90 44 90Q57 90 57 50Q57 10 44 10z"

fn cut(width: Int, take parts: List<Text>, take gems: List<Int> = []) -> Glyph {
  Glyph { width, parts, gems }
}

fn on_stem(width: Int, parts: List<Text>) -> Glyph { cut(width, parts + [stem(10)], gems: [22]) }

pub const alphabet = "ABCDEFGHIJKLMNOPQRSTUVWXYZ,:'-* "

pub fn glyph(letter: u8) -> Glyph {
  match letter {
    'A' => cut(
      92,
      [
        "M35 0H55L83 90H58L39 28L22 90H10z",
        "M24 62h34v11H24z",
        foot_serif(0, 34),
        foot_serif(47, 45),
      ],
      gems: [58],
    )
    'B' => on_stem(83, [
      "M34 0H50Q79 0 79 24Q79 42 62 48Q83 53 83 74Q83 100 52 100H34V88H45Q58 88 58 71"
        + "Q58 54 45 54H34V43H44Q55 43 55 27Q55 12 44 12H34z",
    ])
    'C' => cut(79, ["{crescent}Q31 90 48 90Q65 90 68 64H79Q76 102 42 102z"], gems: [19])
    'D' => cut(
      90,
      [stem(10), "M34 0H46Q82 0 84 42l7 8l-7 8Q82 100 46 100H34V88H43Q60 88 60 50Q60 12 43 12H34z"],
      gems: [22, 72],
    )
    'E' => on_stem(77, [top_arm, middle_arm, bottom_arm])
    'F' => on_stem(75, [top_arm, middle_arm])
    'G' => cut(
      87,
      ["{crescent}Q31 90 46 90Q57 90 57 72V63H47V52H87V63H79V100H71L65 92Q57 102 42 102z"],
      gems: [19],
    )
    'H' => cut(92, [stem(10), stem(58), "M34 45h24v10H34z"], gems: [22, 70])
    'I' => on_stem(44, [])
    'J' => cut(
      66,
      [
        "M22 0q14 0 22 6q8-6 22-6v13q-10 0-10 11v18l7 8l-7 8V74Q56 102 27 102Q0 102 0 78Q0 64 12 64"
          + "Q23 64 23 75Q23 81 18 84Q19 91 25 91Q32 91 32 78V58l-7-8l7-8v-18q0-11-10-11z",
      ],
      gems: [44],
    )
    'K' => on_stem(93, [
      "M32 54L66 10H79L34 68z",
      "M40 52L57 36L85 90H59z",
      top_serif(54, 35),
      foot_serif(50, 43),
    ])
    'L' => on_stem(77, [bottom_arm])
    'M' => cut(114, [thin_stem, stem(80), "M12 0H36L54 58L72 0L82 6L53 100H43L14 10z"], gems: [92])
    'N' => cut(
      87,
      [thin_stem, "M12 0H36L76 72V100H66L14 12z", "M55 0H87V13q-10 0-10 11V100H66V24q0-11-11-11z"],
      gems: [50],
    )
    'O' => cut(88, [ring], gems: [19, 69])
    'P' => on_stem(80, ["M34 0H50Q81 0 81 30Q81 61 50 61H34V50H44Q57 50 57 31Q57 12 44 12H34z"])
    'Q' => cut(88, [ring, "M36 76Q56 68 64 90Q69 103 86 100V112Q52 120 46 96Q43 84 36 86z"], gems: [
      19, 69,
    ])
    'R' => on_stem(88, [
      "M34 0H50Q80 0 80 26Q80 45 62 50Q79 55 79 76Q79 88 88 88V100H74Q55 100 55 78"
        + "Q55 56 44 56H34V45H44Q56 45 56 28Q56 12 44 12H34z",
    ])
    'S' => cut(
      72,
      [
        "M32-2Q46-2 53 7L59 0H67V33H58Q51 10 35 10Q23 10 23 21Q23 30 40 36Q72 47 72 71Q72 102 39 102"
          + "Q24 102 16 92L9 100H1V63H10Q17 90 37 90Q50 90 50 79Q50 69 33 63Q2 52 2 28Q2-2 32-2z",
      ],
      gems: [37],
    )
    'T' => cut(82, [stem(29), "M0 0H82V38H72Q71 12 58 12H24Q11 12 10 38H0z"], gems: [41])
    'U' => cut(
      89,
      [
        "M0 0q14 0 22 6q8-6 22-6v13q-10 0-10 11V68Q34 88 50 88Q67 88 67 66V24q0-11-11-11V0H89V13"
          + "q-11 0-11 11V66Q78 102 45 102Q10 102 10 68V58l-7-8l7-8v-18q0-11-10-11z",
      ],
      gems: [22],
    )
    'V' => cut(
      90,
      ["M9 10H34L52 72L69 10H81L55 100H36z", top_serif(0, 45), top_serif(57, 33)],
      gems: [33],
    )
    'W' => cut(
      123,
      [
        "M8 10H32L44 66L57 0H75L90 66L102 10H114L93 100H76L62 42L49 100H30z",
        top_serif(0, 42),
        top_serif(91, 32),
      ],
      gems: [29, 75],
    )
    'X' => cut(
      88,
      [
        "M9 10H35L79 90H53z",
        "M62 10H75L24 90H11z",
        top_serif(0, 45),
        top_serif(54, 32),
        foot_serif(0, 34),
        foot_serif(43, 45),
      ],
      gems: [44],
    )
    'Y' => cut(
      86,
      [
        "M8 10H34L49 43L65 10H77L56 55V90H32V58z",
        top_serif(0, 44),
        top_serif(54, 32),
        foot_serif(21, 46),
      ],
      gems: [42],
    )
    'Z' => cut(75, ["M4 0H74V11L29 88H44Q63 88 65 64H75V100H0V89L45 12H33Q16 12 14 34H4z"], gems: [
      37,
    ])
    ',' => cut(26, ["M13 74Q27 74 27 92Q27 112 7 120L3 113Q14 107 14 100Q0 100 0 87Q0 74 13 74z"])
    '\'' => cut(26, ["M13-2Q27-2 27 16Q27 36 7 44L3 37Q14 31 14 24Q0 24 0 11Q0-2 13-2z"])
    ':' => cut(28, ["M14 24l14 16l-14 16l-14-16zM14 68l14 16l-14 16l-14-16z"])
    '*' => cut(84, ["M42 8l10 31h32L58 58l10 31L42 70L16 89l10-31L0 39h32z"])
    '-' => cut(36, ["M0 44h36v18H0z"])
    ' ' => cut(34, [])
    else => panic("the printer has no such letter")
  }
}
