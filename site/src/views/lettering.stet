// Sets a line of wood type in an <svg>, centred on x = 0.
import ./wood_type { alphabet, glyph }

const letter_gap = 9

data PlacedLetter { letter: u8, transform: Text }

// Type is squeezed to fit `width`, and the ends of a full line hang `sag` below its middle.
data Measure { top: F64, height: F64, width: F64, sag: F64 }

fn set_line(text: Str, measure: Measure) -> List<PlacedLetter> {
  letters = text.upper_ascii()
  natural = F64(letters.bytes.sum(letter => glyph(letter).width + letter_gap) - letter_gap)
  tall = measure.height / 100.0
  wide = min(tall * 1.1, measure.width / natural)
  bend = 4.0 * measure.sag / (measure.width * measure.width)

  var line = List<PlacedLetter>()
  var x = -natural * wide / 2.0
  for letter in letters.bytes {
    advance = F64(glyph(letter).width + letter_gap) * wide
    slope = bend * (2.0 * x + advance)
    matrix = [wide, wide * slope, 0.0, tall, x, measure.top + bend * x * x]
    line.push(PlacedLetter {
      letter,
      transform: "matrix({matrix.map(n => n.to_fixed(3)).join(" ")})",
    })

    x += advance
  }

  line
}

pub type Ink = red | navy | gold

pub view Lettering(text: Str, ink: Ink, top: F64, height: F64, width: F64, sag: F64 = 0.0) {
  live line = set_line(text, Measure { top, height, width, sag })

  <g class="ink-{ink.name}">
    <g class="shade" transform="translate({height / 20.0} {height / 15.0})">
      <Impression line={@line}/>
    </g>
    <g class="edge"><Impression line={@line}/></g>
    <g class="face"><Impression line={@line}/></g>
    <g class="gems">
      for i, placed in @line key i {
        <use href="#gems-{placed.letter}" transform={placed.transform}/>
      }
    </g>
  </g>
}

view Impression(line: [PlacedLetter]) {
  for i, placed in line key i {
    <use href="#letter-{placed.letter}" transform={placed.transform}/>
  }
}

// Draw this once, for every Lettering on the page to take its letters from.
pub view TypeCase() {
  <svg class="type-case" aria-hidden="true">
    <defs>
      for letter in alphabet.bytes {
        <g id="letter-{letter}">
          for part in glyph(letter).parts { <path d={part}/> }
        </g>
        <path
          id="gems-{letter}"
          d={glyph(letter).gems.map(x => "M{x} 39l6 11l-6 11l-6-11z").join("")}
        />
      }
    </defs>
  </svg>
}
