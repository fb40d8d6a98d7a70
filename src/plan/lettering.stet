// Measures text, and breaks it into lines that fit.
import markup
import unicode
import unicode/wrapping
import ./shapes { Pixel, px }

// These are for ordinary text, and are in pixels.
const character_width = 7.0
pub const line_height = 17.0

pub fn wrap(text: Str, width: F64) -> List<Text> {
  wrapping.at_spaces(text, width, width_of).flat_map(line => split_to_fit(line, width, width_of))
}

// This is for a word that's longer than a line. It never parts a letter from its accents.
pub fn split_to_fit(line: Str, width: F64, measure: fn(Str) -> F64) -> List<Text> {
  var parts = List<Text>(), current = ""
  for letter in unicode.graphemes(line) {
    if not current.is_empty() and measure(current + letter) > width {
      parts.push(replace(edit current, ""))
    }

    current.add(letter)
  }

  parts + [current]
}

fn width_of(text: Str) -> F64 { characters_in(text) * character_width }

// The viewer chooses the font, so the plan can only allow a width for each character. A wide one,
// as in Chinese, counts twice.
pub fn characters_in(text: Str) -> F64 { F64(max(text.char_count(), unicode.display_width(text))) }

pub fn paragraph(lines: [Text], start: Pixel) -> List<Html> {
  List.filled_by(lines.size, index => {
    y = start.y + F64(index) * line_height
    "<text x=\"{px(start.x)}\" y=\"{px(y)}\">{lines[index]}</text>\n"
  })
}
