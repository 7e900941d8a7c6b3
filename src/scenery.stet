// The part of the picture that stays still: the night, the trunks, the wires and the unlit bulbs.
import markup
import vectors { vec3 }
import ./show { LightString, Show, Trunk }
import ./view { Spot, View, is_hidden, outline }
import ./wire { Point }

pub fn view_of(show: Show) -> View {
  var points = show.strings.flat_map(string => wire_points(string) + string.hooks)
  points.extend(show.bulbs.map(bulb => bulb.position))
  for trunk in show.trunks { points.extend(outline(trunk)) }
  points.push(vec3(points[0].x, 0, points[0].z))  // The ground is always in view.
  View.around(points)
}

// Bulbs are drawn 5 cm across, unless that would be too small to see or large enough to crowd.
pub fn bulb_radius(scene: View) -> F64 { (0.025 * scene.scale).clamp(1.8, 4).round_to(1) }

pub fn draw(show: Show, scene: View) -> Html {
  var parts: List<Html> = [night(scene)]
  for trunk in show.trunks { parts.push(draw_trunk(trunk, scene)) }
  for string in show.strings { parts.push(draw_string(show, string, scene)) }
  Html.join(parts)
}

fn night(scene: View) -> Html {
  horizon = scene.spot(vec3(0, 0, -1)).y.clamp(0, scene.height).round()
  """
    <linearGradient id="sky" x2="0" y2="1"><stop stop-color="#04060f"/><stop offset="1" stop-color="#121a33"/></linearGradient>
    <linearGradient id="ground" x2="0" y2="1"><stop stop-color="#1b2338"/><stop offset="1" stop-color="#0d1220"/></linearGradient>
    <linearGradient id="bark"><stop stop-color="#120d0c"/><stop offset="0.55" stop-color="#30241e"/><stop offset="1" stop-color="#17110f"/></linearGradient>
    <rect width="{view.width}" height="{scene.height}" fill="url(#sky)"/>
    <rect y="{horizon}" width="{view.width}" height="{scene.height - horizon}" fill="url(#ground)"/>

    """
}

fn draw_trunk(trunk: Trunk, scene: View) -> Html {
  "<polygon points='{points_text(outline(trunk), scene)}' fill='url(#bark)'/>\n"
}

fn draw_string(show: Show, string: LightString, scene: View) -> Html {
  var wire = "", is_drawing = false
  for point in wire_points(string) {
    is_seen = not is_hidden(point, show.trunks)
    if is_seen {
      wire += "{if is_drawing { "L" } else { "M" }}{spot_text(scene.spot(point))}"
    }

    is_drawing = is_seen
  }

  seen = show.bulbs_of(string)
    .map(bulb => bulb.position)
    .filter(point => not is_hidden(point, show.trunks))
  """
    <g fill="none" stroke-linecap="round" stroke-linejoin="round"><title>{string.name}</title>
    <path d="{wire}" stroke="#34423f" stroke-width="1.1"/>
    <path d="{dots(string.hooks, scene)}" stroke="#59606e" stroke-width="5"/>
    <path d="{dots(seen, scene)}" stroke="#272c36" stroke-width="{2 * bulb_radius(scene)}"/>
    </g>

    """
}

// Points about 3 cm apart, or for a very long wire as many as a picture can show.
fn wire_points(string: LightString) -> List<Point> {
  count = (string.wire.length() / 0.03).to_int_clamped(64, 10_000)
  string.wire.even_distances(count).map(distance => string.wire.point_at(distance))
}

// With round caps, a line of no length is a dot.
fn dots(points: [Point], scene: View) -> Text {
  points.map(point => "M{spot_text(scene.spot(point))}h0").join("")
}

fn points_text(points: [Point], scene: View) -> Text {
  points.map(point => spot_text(scene.spot(point))).join(" ")
}

fn spot_text(spot: Spot) -> Text { "{spot.x.round_to(1)},{spot.y.round_to(1)}" }
