// Lays out the picture: the humpback's tune at the top, and then a sign for each island, each one
// further east than the last.
import markup
import ./journey { Version }
import ./palette { Color }
import ./song { Singer }
import ./timeline
import ./tubes

const neon: Html = embed "neon.html"

const usual_width = 1600.0  // A song that would be cramped in this gets a wider picture.
const margin = 70.0
const padding = 36.0  // inside a sign, to each side of its tubes
const label_height = 62.0
const sign_height = label_height + 2.0 * tubes.reach + 24.0
const row_height = sign_height + 190.0

// All signs share one scale, so that a song that has grown looks it.
data Layout { versions: [Version], colors: List<Color>, beat_width: F64 }

fn Layout.new(versions: [Version]) -> Layout {
  longest = versions.map(version => version.beats()).max() else panic("the humpback always sings")
  beat_width = ((usual_width - 2.0 * (margin + padding)) / F64(longest)).floor().clamp(24.0, 60.0)
  Layout { versions, colors: palette.colors(versions.size), beat_width }
}

// The viewer picks the font, so this allows for a wide one.
fn label_width(version: Version) -> F64 {
  var width = 40.0 + 12.5 * F64(version.habit_as_written.char_count())
  for char in version.name.chars {
    width += if Int(char) < 0x2e80 { 27.0 } else { 40.0 }
  }

  width
}

fn Layout.sign_width(self, singer: Singer) -> F64 {
  version = @versions[singer]
  max(F64(version.beats()) * @beat_width, label_width(version)) + 2.0 * padding
}

// The empty rectangle gives the glow room, however flat or short the tune is.
fn Layout.tune(self, singer: Singer) -> Html {
  version = @versions[singer]
  """
    <g filter="url(#glow)">
    <rect x="-40" y="{-tubes.reach}" width="{F64(version.beats()) * @beat_width + 80.0}" height="{2.0 * tubes.reach}" fill="none"/>
    <g id="version-{singer}" class="tubes">
    {tubes.bend(version.notes, @beat_width, @colors)}</g></g>
    """
}

fn Layout.sign(self, singer: Singer) -> Html {
  version = @versions[singer]
  color = @colors[singer].hex()
  width = @sign_width(singer)
  """
    <rect width="{width}" height="{sign_height}" rx="22" fill="#07080e"/>
    <g filter="url(#glow)">
    <rect class="frame" width="{width}" height="{sign_height}" rx="22" fill="none" stroke="{color}" stroke-width="2.5"/>
    <text class="name" x="{padding}" y="48" stroke="{color}">{version.name}</text>
    </g>
    <text class="habit" x="{width - padding}" y="44" fill="{color}">{version.habit_as_written}</text>
    <g transform="translate({padding} {label_height + tubes.reach})">{@tune(singer)}</g>
    """
}

pub fn draw(versions: [Version]) -> Text {
  layout = Layout(versions)
  var width = usual_width
  for singer in 0..versions.size { width = max(width, layout.sign_width(singer) + 2.0 * margin) }
  height = margin + F64(versions.size) * row_height

  var rows = List<Html>()
  for singer in 0..versions.size {
    slack = width - 2.0 * margin - layout.sign_width(singer)
    x = margin + (slack * timeline.eastness(singer, versions.size)).round()
    y = margin + F64(singer) * row_height
    rows.push("<g transform='translate({x} {y})'>\n{layout.sign(singer)}</g>\n")
  }

  picture: Html = """
    <svg xmlns="http://www.w3.org/2000/svg" viewBox="0 0 {width} {height}" width="{width}" height="{height}">
    <title>How the Song Travels</title>
    <defs>{neon}</defs>
    <rect width="{width}" height="{height}" fill="#030408"/>
    {rows}</svg>

    """
  picture.xml()
}
