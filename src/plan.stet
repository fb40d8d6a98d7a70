// Draws the plan as SVG: the whole site, a key, and a close-up of each listed candidate. Nothing
// here or in plan/ decides anything, so only these modules use floats.
import markup
import ./plan/close_ups
import ./plan/key
import ./plan/layout { margin, page_width, site_height, site_top }
import ./plan/overview
import ./plan/palette { Palette }
import ./plan/shapes { ink, px }
import ./report { Tally }
import ./shortlist { Entry }
import ./site { Hole }

pub fn draw(holes: [Hole], tally: Tally, listed: [Entry]) -> Text {
  palette = Palette.of(holes)
  has_cross = listed.any(entry => entry.candidate.outline.has_lost_corner())
  key_rows = key.draw(palette, has_cross, top: site_top + site_height + margin)
  panels = close_ups.draw(holes, listed, palette, top: key_rows.bottom)
  height = panels.bottom
  page: Html = """
    <svg xmlns="http://www.w3.org/2000/svg" viewBox="0 0 {px(page_width)} {px(height)}"
      font-family="sans-serif" font-size="13" fill="{ink}">
    <rect width="{px(page_width)}" height="{px(height)}" fill="white"/>
    <text x="{px(margin)}" y="32" font-size="20">Buildings among the postholes</text>
    <text x="{px(margin)}" y="52">{report.headline(holes, tally, listed)}</text>
    {overview.draw(holes, listed, palette)}
    {key_rows.shapes}
    {panels.shapes}
    </svg>

    """
  page.xml()
}
