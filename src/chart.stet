// The strips below the scene, which chart each supply's power as the show plays.
import markup
import ./meter { Readings, peak_frame }
import ./power { watts_text }
import ./show { Show, Supply }
import ./view

const left = 200.0
const columns = 970  // A plot's width, in whole pixels.
const plot_width = F64(columns)
const plot_height = 54.0
const strip_height = 72.0
const footer_height = 46.0
const red = "#8f3040"

pub fn height(show: Show) -> F64 { F64(show.supplies.size) * strip_height + footer_height }

// One supply's part of the chart.
data Strip {
  name: Str,
  readings: read Readings,
  budget: Int,
  scale: F64,     // The pixels for each unit of power.
  baseline: F64,  // How far down the chart the plot's bottom edge is.
}

fn Strip.new(supply: Supply, readings: Readings, index: Size) -> Strip {
  budget = power.budget(supply)
  peak = readings.asked[peak_frame(readings.asked)]
  scale = plot_height / F64(max(max(peak, budget), 1))
  Strip { name: supply.name, readings, budget, scale, baseline: F64(index + 1) * strip_height }
}

// Returns the whole chart, with its top edge at `top`.
pub fn draw(show: Show, supplies: [Readings], top: F64) -> Text {
  strips = List.filled_by(supplies.size, at => Strip(show.supplies[at], supplies[at], at))
  var svg = draw_panel(show, strips, top).xml()
  svg += playhead(show, top)

  // These go over the playhead, which could hide one.
  for strip in strips { svg += draw_overloads(strip, top).xml() }

  svg
}

fn draw_panel(show: Show, strips: [Strip], top: F64) -> Html {
  bottom = height(show) - footer_height
  seconds = show.timing.seconds().round_to(2)
  """
    <g transform="translate(0,{top})" font-family="sans-serif" font-size="13" fill="#8d97ad">
    <rect width="{view.width}" height="{height(show)}" fill="#090c16"/>
    {strips.map(draw_strip)}
    <text x="{left}" y="{bottom + 24}">0 s</text>
    <text x="{left + plot_width}" y="{bottom + 24}" text-anchor="end">{seconds} s</text>
    <text x="{left + plot_width / 2}" y="{bottom + 24}" text-anchor="middle" xml:space="preserve"><tspan fill="#d9a441">■</tspan> power drawn      <tspan fill="{red}">■</tspan> dimmed away      <tspan fill="#e6ebf5">- - -</tspan> limit</text>
    </g>

    """
}

// This is plain text, because Html takes no values in an <animate>. They're all numbers.
fn playhead(show: Show, top: F64) -> Text {
  """
    <rect x="{left}" y="{top + 12}" width="1.5" height="{height(show) - footer_height - 8}" fill="#e6ebf5">
    <animate attributeName="x" to="{left + plot_width}" repeatCount="indefinite" dur="{show.timing.seconds()}s"/>
    </rect>

    """
}

fn draw_strip(strip: Strip) -> Html {
  (readings, scale) = (strip.readings, strip.scale)

  // Red that's exactly under the gold would still show at its edges.
  dimmed_away: Html = if readings.asked == readings.drawn {
    ""
  } else {
    "<path d=\"{area(readings.asked, scale)}\" fill=\"{red}\"/>"
  }

  """
    <g transform="translate({left},{strip.baseline})">
    <text x="-16" y="-32" text-anchor="end" font-size="15" fill="#e6ebf5">{strip.name}</text>
    <text x="-16" y="-12" text-anchor="end">limit {watts_text(strip.budget)}</text>
    <rect y="{-plot_height}" width="{plot_width}" height="{plot_height}" fill="#111626"/>
    {dimmed_away}
    <path d="{area(readings.drawn, scale)}" fill="#d9a441"/>
    <path d="M0,{y_for(strip.budget, scale)}H{plot_width}" stroke="#e6ebf5" stroke-dasharray="5 4"/>
    </g>

    """
}

// To scale, an overload can be too brief or too slight to see. So each is also drawn in whole
// pixels, at least two each way.
fn draw_overloads(strip: Strip, top: F64) -> Html {
  bottom = (y_for(strip.budget, strip.scale) - 0.5).floor()  // The limit line is a pixel thick.
  boxes = marks_for(strip.readings.asked, strip.budget).map(mark => {
    peak = min(y_for(mark.asked, strip.scale).floor(), bottom - 2)
    "M{mark.left},{bottom}V{peak}H{mark.right}V{bottom}Z"
  })

  if boxes.is_empty() { return "" }
  place = "translate({left},{top + strip.baseline})"
  "<path transform=\"{place}\" d=\"{boxes.join("")}\" fill=\"{red}\"/>\n"
}

// The columns of pixels that some overloaded frames are in, and the most that those ask for.
data Mark { left: Int, right: Int, asked: Int }

// Frames that begin in the same column share a mark.
fn marks_for(asked_by_frame: [Int], budget: Int) -> List<Mark> {
  // Rule 11: every overloaded frame has a mark, and each mark is two pixels wide or more.
  claim every frame, asked in asked_by_frame {
    if asked > budget {
      any mark in result {
        covers(mark, frame, asked_by_frame.size) and mark.asked >= asked
      }
    }
  }

  claim every mark in result { 0 <= mark.left and mark.left + 2 <= mark.right <= columns }
  claim if every asked in asked_by_frame { asked <= budget } { result.is_empty() }

  var marks = List<Mark>()
  for frame, asked in asked_by_frame {
    if asked <= budget { continue }
    start = min(frame * columns / asked_by_frame.size, columns - 2)
    end = max(((frame + 1) * columns).ceil_div(asked_by_frame.size), start + 2)
    if edit marks.last() is some(last) and last.left == start {
      last.right = max(last.right, end)
      last.asked = max(last.asked, asked)
    } else {
      marks.push(Mark { left: start, right: end, asked })
    }
  }

  marks
}

// For claims: whether a mark spans the whole of a frame's time.
spec fn covers(mark: Mark, frame: Int, frames: Int) -> Bool {
  mark.left * frames <= frame * columns and (frame + 1) * columns <= mark.right * frames
}

// Each frame is a flat step, as its colors are.
fn area(power_by_frame: [Int], scale: F64) -> Text {
  var path = "M0,0"
  for frame, each in power_by_frame {
    right = plot_width * F64(frame + 1) / F64(power_by_frame.size)
    path += "V{y_for(each, scale)}H{right.round_to(2)}"
  }

  path + "V0Z"
}

// In SVG, y grows downward, so power rises from a strip's baseline into negative numbers.
fn y_for(amount: Int, scale: F64) -> F64 { -(F64(amount) * scale).round_to(1) }

expect area([10, 0], 2) == "M0,0V-20H485V0H970V0Z"
