// The whole SVG file: a heading, the drawing, a key to its symbols, and the report.
import colors { Color }
import markup
import vectors { vec2 }
import unicode/wrapping
import ./crowding
import ./drawing { Drawing }
import ./figure { Shape }
import ./mechanism { Mechanism }
import ./ram_shape { RamShape }
import ./report { Finding, Report }
import ./rigidity { Rigidity }
import ./shades
import ./sketch { Sketch }
import ./svg { number }

const margin = 40.0
const min_width = 720.0
const heading_width = 130.0
const line_spacing = 1.45

table Style | size: F64 | weight: Str {
  title     | 24.0      | "bold"
  verdict   | 17.0      | "normal"
  heading   | 14.0      | "bold"
  body      | 14.0      | "normal"
  note      | 13.0      | "normal"
}

// What's between the margins. It's filled from the top, and `height` is how much has been used.
type Page { width: F64, height: F64 = 0.0, body: List<Html> = [] }

pub fn render(mechanism: Mechanism, found: Rigidity, seed: Int) -> Text {
  proved require found.skeleton.stands_for(mechanism) and found.has_frame_first(mechanism)
  proved require shades.can_follow(mechanism.colorings, found.pieces)

  compose(mechanism, found, Sketch.of(mechanism, found, seed))
}

fn compose(mechanism: Mechanism, found: Rigidity, plan: Sketch) -> Text {
  summary = Report.of(mechanism, found)
  picture = Drawing.of(mechanism, found, plan)

  var page = Page { width: max(picture.high.x - picture.low.x, min_width) }
  page.add_text(summary.title, :title)
  page.add_text(summary.verdict, :verdict)
  if summary.held_verdict is some(verdict) { page.add_text(verdict, :verdict) }
  page.add_rule()
  page.add_drawing(picture)
  page.add_key(has_rams: not mechanism.rams.is_empty())
  page.add_rule()
  for finding in summary.findings + crowding.warnings(mechanism, plan.scene) {
    page.add_finding(finding, plan.shades)
  }

  page.add_rule()
  for sentence in report.caveat { page.add_text(sentence, :note) }
  page.add_text(
    "Links share a shade only if they can't move relative to one another. Not to scale.",
    :note,
  )

  (width, height) = (number(page.width + 2.0 * margin), number(page.height + 2.0 * margin))
  document: Html = """
    <svg xmlns='http://www.w3.org/2000/svg' width='{width}' height='{height}' viewBox='0 0 {width} {height}' font-family='Helvetica, Arial, sans-serif'>
    <title>{summary.title}</title>
    <rect width='{width}' height='{height}' fill='white'/>
    <g transform='translate({margin} {margin})' fill='{svg.ink}'>
    {page.body}</g>
    </svg>

    """
  document.xml()
}

fn Page.add_text(edit self, text: Str, style: Style, left: F64 = 0.0) {
  for line in wrapping.at_spaces(text, @width - left, word => svg.text_width(word, style.size)) {
    @body.push(text_line(line, style, left, @height))
    @height += style.size * line_spacing

    // A word that's too long to wrap widens the page.
    @width = max(@width, left + svg.text_width(line, style.size))
  }
}

fn text_line(text: Str, style: Style, left: F64, top: F64) -> Html {
  "<text x='{number(left)}' y='{number(top + style.size)}' font-size='{style.size}' font-weight='{style.weight}'>{text}</text>\n"
}

fn Page.add_rule(edit self) {
  @body.push("<path d='M0 {number(@height + 10.0)}h{number(@width)}' stroke='#c9cfd5'/>\n")
  @height += 22.0
}

fn Page.add_drawing(edit self, picture: Drawing) {
  shift = (@width - picture.low.x - picture.high.x) / 2.0
  @body.push(
    "<g transform='translate({number(shift)} {number(@height + picture.high.y + 8.0)})'>\n{picture.body}</g>\n"
  )
  @height += picture.high.y - picture.low.y + 36.0
}

fn Page.add_key(edit self, has_rams: Bool) {
  middle = vec2(12.0, -@height - 9.0)
  step = vec2(160.0, 0.0)
  ground = middle + step * 2.0
  surplus = middle + step * 3.0
  var symbols: List<Html> = [
    drawing.pin_symbol(:pivot, middle),
    drawing.pin_symbol(:hole, middle + step),
    drawing.pedestal(ground + vec2(0.0, 12.0), ground.y - 4.0),
    svg.hatching(ground - vec2(14.0, 4.0), 20.0),
    drawing.link_outline(
      Shape { form: :bar, nodes: [0, 1] },
      [surplus - vec2(30.0, 0.0), surplus],
      true,
    ),
  ]
  var meanings: List<Str> = ["Pivot", "Unshared pin", "Fixed link", "Surplus bar"]
  if has_rams {
    rod_end = middle + step * 4.0 + vec2(12.0, 0.0)
    ends = [rod_end - vec2(60.0, 0.0), rod_end]
    symbols.push(drawing.ram(RamShape { from: 0, to: 1, lane: 0 }, ends))
    meanings.push("Ram")
  }

  @body.push(drawing.inked("<g fill='white'>{symbols}</g>"))
  for at, meaning in meanings {
    @body.push(text_line(meaning, :note, 34.0 + step.x * F64(at), @height))
  }

  @height += 26.0
}

fn Page.add_finding(edit self, finding: Finding, shades: [Color]) {
  @body.push(text_line(finding.heading, :heading, 0.0, @height))
  if finding.shaded_like is some(link) {
    @body.push(
      "<rect x='{heading_width - 34.0}' y='{number(@height + 2.0)}' width='24' height='14' rx='3' fill='{shades[link]}' stroke='{svg.ink}'/>\n"
    )
  }

  @add_text(finding.detail, :body, heading_width)
  @height += 3.0
}
