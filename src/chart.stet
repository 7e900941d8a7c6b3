// The strips below the scene, which chart each supply's power as the show plays.
import markup
import ./meter { Readings, peak_frame }
import ./playback { Frame }
import ./power { watts_text }
import ./show { Show, Supply }
import ./view

const left = 200.0
const plot_width = view.width - left - 30
const plot_height = 54.0
const strip_height = 72.0
const footer_height = 46.0

pub fn height(show: Show) -> F64 { F64(show.supplies.size) * strip_height + footer_height }

pub fn draw(show: Show, frames: [Frame], top: F64) -> Html {
  var strips = List<Html>()
  for index, readings in meter.measure(show, frames) {
    strips.push(draw_strip(show.supplies[index], readings, F64(index) * strip_height))
  }

  bottom = height(show) - footer_height
  seconds = show.timing.seconds().round_to(2)
  """
    <g transform="translate(0,{top})" font-family="sans-serif" font-size="13" fill="#8d97ad">
    <rect width="{view.width}" height="{height(show)}" fill="#090c16"/>
    {strips}
    <text x="{left}" y="{bottom + 24}">0 s</text>
    <text x="{left + plot_width}" y="{bottom + 24}" text-anchor="end">{seconds} s</text>
    <text x="{left + plot_width / 2}" y="{bottom + 24}" text-anchor="middle" xml:space="preserve"><tspan fill="#d9a441">■</tspan> power drawn      <tspan fill="#8f3040">■</tspan> dimmed away      <tspan fill="#e6ebf5">- - -</tspan> limit</text>
    </g>

    """
}

// This is plain text, because Html takes no values in an <animate>. They're all numbers.
pub fn playhead(show: Show, top: F64) -> Text {
  """
    <rect x="{left}" y="{top + 12}" width="1.5" height="{height(show) - footer_height - 8}" fill="#e6ebf5">
    <animate attributeName="x" to="{left + plot_width}" repeatCount="indefinite" dur="{show.timing.seconds()}s"/>
    </rect>

    """
}

fn draw_strip(supply: Supply, readings: Readings, top: F64) -> Html {
  budget = power.budget(supply)
  peak = readings.asked[peak_frame(readings.asked)]
  scale = plot_height / F64(max(max(peak, budget), 1))
  """
    <g transform="translate({left},{top + strip_height})">
    <text x="-16" y="-32" text-anchor="end" font-size="15" fill="#e6ebf5">{supply.name}</text>
    <text x="-16" y="-12" text-anchor="end">limit {watts_text(budget)}</text>
    <rect y="{-plot_height}" width="{plot_width}" height="{plot_height}" fill="#111626"/>
    <path d="{area(readings.asked, scale)}" fill="#8f3040"/>
    <path d="{area(readings.drawn, scale)}" fill="#d9a441"/>
    <path d="M0,{height_of(budget, scale)}H{plot_width}" stroke="#e6ebf5" stroke-dasharray="5 4"/>
    </g>

    """
}

// Each frame is a flat step, as its colors are.
fn area(power_by_frame: [Int], scale: F64) -> Text {
  var path = "M0,0"
  for frame, each in power_by_frame {
    right = plot_width * F64(frame + 1) / F64(power_by_frame.size)
    path += "V{height_of(each, scale)}H{right.round_to(2)}"
  }

  path + "V0Z"
}

fn height_of(amount: Int, scale: F64) -> F64 { 0 - (F64(amount) * scale).round_to(1) }

expect area([10, 0], 2) == "M0,0V-20H485V0H970V0Z"
