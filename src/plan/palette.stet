// Gives each of a site's periods a color, in the order of their names.
import ../site { Hole }

const undated_color = "#7a746a"

const period_colors: List<Text> = [
  "#c8491b", "#0b6aa8", "#0a8560", "#a8478f", "#b98300", "#5b45b0", "#1b97a8", "#7d4a1e",
]

pub data Palette { periods: List<Text> }

pub fn Palette.of(holes: [Hole]) -> Palette {
  Palette { periods: Set.of(holes.filter_map(hole => hole.period)).keys().sorted() }
}

pub fn Palette.color(self, period: Text?) -> Text {
  name = period else return undated_color
  index = @periods.find(name) else panic("the palette has every hole's period")
  period_colors[index % period_colors.size]
}
