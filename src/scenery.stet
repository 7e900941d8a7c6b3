// The part of the picture that stays still: the night, the house, the trees and the unlit strings.
import markup
import random
import vectors { vec2, vec3 }
import ./route { Leg }
import ./show { LightString, Panel, Show, Trunk }
import ./view { Spot, View, is_hidden, outline }
import ./wire { Point }

const ground_behind = 20.0  // In pixels.

pub fn view_of(show: Show) -> View {
  var points = show.strings.flat_map(string => wires_of(show, string).join([]) + hooks_of(string))
  points.extend(show.bulbs.map(bulb => bulb.position))
  for panel in show.panels { points.extend(panel.corners) }
  for trunk in show.trunks {
    points.extend(outline(trunk))
    points.push(trunk.base + vec3(0, trunk.height * 1.6, 0))  // This leaves room for the branches.
  }

  View.around(points + ground_points(show))
}

// The ground straight below each trunk, and each hook that's used.
fn ground_points(show: Show) -> List<Point> {
  places = show.trunks.map(trunk => trunk.base) + show.strings.flat_map(hooks_of)
  places.map(place => vec3(place.x, 0, place.z))
}

// The horizon is 4 m back, or further if that's needed to leave some ground behind everything.
fn horizon_of(show: Show, scene: View) -> F64 {
  var horizon = scene.spot(vec3(0, 0, -4)).y
  for point in ground_points(show) { horizon = min(horizon, scene.spot(point).y - ground_behind) }
  max(horizon, 0).round()
}

// Bulbs are drawn 5 cm across, unless that would be too small to see or large enough to crowd.
pub fn bulb_radius(scene: View) -> F64 { (0.025 * scene.scale).clamp(1.8, 4).round_to(1) }

pub fn draw(show: Show, scene: View) -> Html {
  var parts: List<Html> = [night(scene, horizon_of(show, scene))]
  for panel in show.panels { parts.push(draw_panel(panel, scene)) }
  for trunk in show.trunks.sorted_by(each => each.base.z) { parts.push(draw_tree(trunk, scene)) }
  for string in show.strings { parts.push(draw_string(show, string, scene)) }

  // An inner <svg> clips the branches, which would otherwise spill into a window's margins.
  "<svg width='{view.width}' height='{scene.height}'>\n{parts}</svg>"
}

fn night(scene: View, horizon: F64) -> Html {
  var rng = random.new(1), stars = ""
  for _ in 0..110 {
    stars += "M{spot_text(vec2(rng.float() * view.width, rng.float() * horizon * 0.85))}h0"
  }

  """
    <linearGradient id="sky" x2="0" y2="1"><stop stop-color="#04060f"/><stop offset="1" stop-color="#121a33"/></linearGradient>
    <linearGradient id="ground" x2="0" y2="1"><stop stop-color="#161e36"/><stop offset="0.5" stop-color="#232d47"/><stop offset="1" stop-color="#131a2c"/></linearGradient>
    <linearGradient id="bark"><stop stop-color="#171212"/><stop offset="0.55" stop-color="#241c1a"/><stop offset="1" stop-color="#171212"/></linearGradient>
    <rect width="{view.width}" height="{scene.height}" fill="url(#sky)"/>
    <path d="{stars}" stroke="#5d6886" stroke-width="1.4" stroke-linecap="round"/>
    <rect y="{horizon}" width="{view.width}" height="{scene.height - horizon}" fill="url(#ground)"/>

    """
}

fn draw_panel(panel: Panel, scene: View) -> Html {
  "<polygon points='{points_text(panel.corners, scene)}' fill='{panel.color.hex()}'/>\n"
}

// A trunk gets bare branches, which are made up but always the same for the same place.
fn draw_tree(trunk: Trunk, scene: View) -> Html {
  corners = outline(trunk)
  girth = scene.spot(corners[1]).x - scene.spot(corners[0]).x
  top = scene.spot(trunk.base + vec3(0, trunk.height, 0))
  var rng = random.new(trunk.base.x.bits()), branches = List<Html>()
  for side in [-1.0, 0, 1] {
    branch = Branch {
      from: top + vec2(side * girth * 0.27, 0),
      lean: side * 0.5,
      length: trunk.height * scene.scale * 0.2,
      girth: girth * 0.46,
    }

    branch.grow(5, edit rng, edit branches)
  }

  foot = scene.spot(trunk.base)
  """
    <g stroke="#1c1616" stroke-linecap="round">{branches}</g>
    <ellipse cx="{foot.x.round_to(1)}" cy="{foot.y.round_to(1)}" rx="{(girth / 2).round_to(1)}" ry="{(girth / 10).round_to(1)}" fill="url(#bark)"/>
    <polygon points="{points_text(corners, scene)}" fill="url(#bark)"/>

    """
}

// `lean` is in radians from upright, and the rest are in pixels.
data Branch { from: Spot, lean: F64, length: F64, girth: F64 }

fn Branch.grow(self, forks: Int, edit rng: random.Rng, edit lines: List<Html>) {
  tip = @from + vec2(@lean.sin(), -@lean.cos()) * @length
  lines.push("<path d='M{spot_text(@from)}L{spot_text(tip)}' stroke-width='{@girth.round_to(1)}'/>")
  if forks == 0 { return }
  for side in [-1.0, 1] {
    twig = Branch {
      from: tip,
      lean: @lean + side * (0.15 + 0.4 * rng.float()),
      length: @length * (0.55 + 0.3 * rng.float()),
      girth: @girth * 0.6,
    }

    twig.grow(forks - 1, edit rng, edit lines)
  }
}

fn draw_string(show: Show, string: LightString, scene: View) -> Html {
  wire = wires_of(show, string).map(points => wire_path(points, show.trunks, scene)).join("")
  seen = show.bulbs_of(string)
    .map(bulb => bulb.position)
    .filter(point => not is_hidden(point, show.trunks))
  """
    <g fill="none" stroke-linecap="round" stroke-linejoin="round"><title>{string.name}</title>
    <path d="{wire}" stroke="#34423f" stroke-width="1.1"/>
    <path d="{dots(hooks_of(string), scene)}" stroke="#59606e" stroke-width="5"/>
    <path d="{dots(seen, scene)}" stroke="#272c36" stroke-width="{2 * bulb_radius(scene)}"/>
    </g>

    """
}

fn wire_path(points: [Point], trunks: [Trunk], scene: View) -> Text {
  var path = "", is_drawing = false
  for point in points {
    is_seen = not is_hidden(point, trunks)
    if is_seen {
      path += "{if is_drawing { "L" } else { "M" }}{spot_text(scene.spot(point))}"
    }

    is_drawing = is_seen
  }

  path
}

fn hooks_of(string: LightString) -> List<Point> {
  string.route.stretches.flat_map(stretch => stretch.hooks)
}

// A strand's wire stops at its last bulb, and any other is drawn whole.
fn wires_of(show: Show, string: LightString) -> List<List<Point>> {
  last_bulb = show.bulbs_of(string).last() else panic("a string has bulbs")
  stop = if string.strand is none { F64.infinity() } else { last_bulb.along }
  legs = string.route.stretches.map(stretch => stretch.leg) + string.route.links
  legs.filter(leg => leg.start <= stop).map(leg => wire_points(leg, stop))
}

// Points about 3 cm apart, or for a very long wire as many as a picture can show.
fn wire_points(leg: Leg, stop: F64) -> List<Point> {
  share = min((stop - leg.start) / leg.length, 1)
  count = (share * leg.length / 0.03).to_int_clamped(64, 10_000)
  leg.wire.even_distances(count).map(distance => leg.wire.point_at(share * distance))
}

// With round caps, a line of no length is a dot.
fn dots(points: [Point], scene: View) -> Text {
  points.map(point => "M{spot_text(scene.spot(point))}h0").join("")
}

fn points_text(points: [Point], scene: View) -> Text {
  points.map(point => spot_text(scene.spot(point))).join(" ")
}

fn spot_text(spot: Spot) -> Text { "{spot.x.round_to(1)},{spot.y.round_to(1)}" }
