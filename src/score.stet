// Lays out the picture: the humpback's tune at the top, and then a sign for each island, which
// stands as far to the right as its version is heard, where there's room.
import markup
import unicode
import ./journey { Version }
import ./palette { Color }
import ./song { Singer, humpback }
import ./street { puddle_depth }
import ./timeline
import ./tubes

const neon: Html = embed "neon.html"
const whale_outline: Html = embed "whale.html"

const usual_width = 1600.0  // A song that would be cramped in this gets a wider picture.
const margin = 70.0
const padding = 36.0    // inside a sign, to each side of its tubes
const label_gap = 40.0  // between a name and its habit
const label_height = 62.0
const sign_height = label_height + 2.0 * tubes.reach + 24.0
const post_height = 22.0
const row_height = sign_height + post_height + puddle_depth + 50.0
const masthead_height = 450.0
const whale_width = 360.0
const streak_patterns = 5    // Rows share these, or streaks would be most of a long chain's file.
const foreshortening = 0.62  // A puddle is seen at a slant.

// All signs share one scale, so that a song that has grown looks it.
data Layout { versions: [Version], colors: List<Color>, beat_width: F64 }

fn Layout.new(versions: [Version]) -> Layout {
  claim result.colors == palette.worn(versions.map(version => version.chosen_color))

  longest = versions.map(version => version.beats()).max() else panic("the humpback always sings")
  beat_width = ((usual_width - 2.0 * (margin + padding)) / F64(longest)).floor().clamp(24.0, 60.0)
  colors = palette.worn(versions.map(version => version.chosen_color))
  Layout { versions, colors, beat_width }
}

fn habit_label(version: Version) -> Str {
  if version.habit_as_written.is_empty() { "no habit" } else { version.habit_as_written }
}

// The viewer picks the font, so each label is stretched or squeezed to a width that's chosen here.
// These widths are near enough to a usual font's that it hardly shows.
fn habit_width(version: Version) -> F64 { 12.0 * F64(habit_label(version).char_count()) }

fn name_width(version: Version) -> F64 {
  var width = 0.0
  for letter in unicode.graphemes(version.name) { width += letter_width(letter) }
  width
}

fn letter_width(letter: Str) -> F64 {
  if unicode.display_width(letter) > 1 { return 42.0 }
  if "MWmw".contains(letter) { return 34.0 }
  if " '.,-ʻIfijlrt".contains(letter) { return 14.0 }
  if letter.char_list().any(unicode.is_upper) { 27.0 } else { 23.0 }
}

fn Layout.tune_width(self, singer: Singer) -> F64 { F64(@versions[singer].beats()) * @beat_width }

// A sign is as wide as its puddle, so it needs room for the version before its own too.
fn Layout.sign_width(self, island: Singer) -> F64 {
  tunes = max(@tune_width(island), @tune_width(island - 1))
  labels = name_width(@versions[island]) + label_gap + habit_width(@versions[island])
  max(tunes, labels) + 2.0 * padding
}

// The empty rectangle gives the glow room, however flat or short the tune is.
fn Layout.tune(self, singer: Singer) -> Html {
  version = @versions[singer]
  """
    <g filter="url(#glow)">
    <rect x="-40" y="{-tubes.reach}" width="{@tune_width(singer) + 80.0}" height="{2.0 * tubes.reach}" fill="none"/>
    <g id="version-{singer}" class="tubes">
    {tubes.bend(version.notes, @beat_width, @colors)}</g></g>
    """
}

// The whale is the humpback's sign, so it wears the same color as the humpback's notes.
fn Layout.whale(self) -> Html {
  """
    <g class="whale" filter="url(#glow)" fill="none" stroke="{@colors[humpback].hex()}" stroke-width="4">
    {whale_outline}</g>

    """
}

fn Layout.masthead(self) -> Html {
  """
    <g filter="url(#glow)">
    <rect y="20" width="900" height="140" fill="none"/>
    <text class="name title" x="{margin}" y="116" stroke="#ff3d9a">How the Song Travels</text>
    </g>
    <text class="caption" x="{margin}" y="156">Each note wears the color of whoever last changed it. Each puddle shows what its island was taught.</text>
    <g transform="translate({margin + 10.0} 300)">{@whale()}</g>
    <g transform="translate({margin + whale_width} 300)">{@tune(humpback)}</g>
    """
}

fn Layout.sign(self, island: Singer) -> Html {
  version = @versions[island]
  color = @colors[island].hex()
  width = @sign_width(island)
  """
    <path d="M50 {sign_height}v{post_height + 8.0}M{width - 50.0} {sign_height}v{post_height + 8.0}" stroke="#1c2233" stroke-width="8"/>
    <rect width="{width}" height="{sign_height}" rx="22" fill="#06070c" opacity="0.88"/>
    <g filter="url(#glow)">
    <rect class="frame" width="{width}" height="{sign_height}" rx="22" fill="none" stroke="{color}" stroke-width="2.5"/>
    <text class="name" x="{padding}" y="48" textLength="{name_width(version)}" lengthAdjust="spacingAndGlyphs" stroke="{color}">{version.name}</text>
    </g>
    <text class="habit" x="{width - padding}" y="44" textLength="{habit_width(version)}" lengthAdjust="spacingAndGlyphs" fill="{color}">{habit_label(version)}</text>
    <g transform="translate({padding} {label_height + tubes.reach})">{@tune(island)}</g>
    """
}

// The reflection is the western neighbor's own tubes, used again, so the two can't differ.
fn Layout.puddle(self, island: Singer) -> Html {
  color = @colors[island].hex()
  width = @sign_width(island)
  """
    <path class="shore" d="{street.shore(width, island)}" fill="#010205" stroke="{color}" stroke-opacity="0.22" stroke-width="1.5"/>
    <g filter="url(#ripple)" opacity="0.85">
    <rect width="{width}" height="{puddle_depth}" fill="none"/>
    <ellipse cx="{width / 2.0}" cy="{puddle_depth * 0.4}" rx="{width / 2.0}" ry="{puddle_depth * 0.36}" fill="{color}" opacity="0.035"/>
    <use class="reflection" href="#version-{island - 1}" transform="translate({padding} {puddle_depth / 2.0}) scale(1 {-foreshortening})"/>
    </g>
    """
}

// Even in a wider picture, each sign starts within the usual width, where scrolling down finds it.
fn Layout.row(self, island: Singer) -> Html {
  width = @sign_width(island)
  slack = max(usual_width - 2.0 * margin - width, 0.0)
  x = margin + (slack * timeline.eastness(island, @versions.size)).round()
  ground = sign_height + post_height
  """
    <g transform="translate(0 {masthead_height + F64(island - 1) * row_height})">
    <rect x="{x}" y="{ground - 50.0}" width="{width}" height="{puddle_depth + 40.0}" fill="{@colors[island].hex()}" opacity="0.17" filter="url(#spill)"/>
    <use href="#streaks-{island % streak_patterns}"/>
    <g transform="translate({x} {ground})">{@puddle(island)}</g>
    <g transform="translate({x} 0)">{@sign(island)}</g>
    </g>

    """
}

pub fn draw(versions: [Version]) -> Text {
  layout = Layout(versions)
  var width = max(usual_width, whale_width + layout.tune_width(humpback) + 2.0 * margin)
  for island in 1..versions.size { width = max(width, layout.sign_width(island) + 2.0 * margin) }
  height = masthead_height + F64(versions.size - 1) * row_height

  var streaks = List<Html>(), rows = List<Html>()
  for pattern in 0..streak_patterns {
    streaks.push("<g id='streaks-{pattern}'>{street.streaks(width, row_height, pattern)}</g>\n")
  }

  for island in 1..versions.size { rows.push(layout.row(island)) }
  picture: Html = """
    <svg xmlns="http://www.w3.org/2000/svg" viewBox="0 0 {width} {height}" width="{width}" height="{height}">
    <title>How the Song Travels</title>
    <defs>{neon}{streaks}</defs>
    <rect width="{width}" height="{height}" fill="#06080f"/>
    {layout.masthead()}
    {rows}</svg>

    """
  picture.xml()
}
