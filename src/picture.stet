// The animated SVG. It needs no script: each bulb is a circle that steps through its colors.
import io
import ./chart
import ./color { Color, black, hex_code }
import ./meter
import ./playback { Frame }
import ./scenery
import ./show { Show }
import ./view { View, is_hidden }

// The bulbs' layer is screened over the scene, so a black bulb adds nothing. One filter gives them
// all a halo and a wide spill of light. It spreads in two stages, since amplifying one wide blur
// shows bands.
const glow_filter = """
  <filter id="glow" filterUnits="userSpaceOnUse" x="0" y="0" width="100%" height="100%" color-interpolation-filters="sRGB">
  <feGaussianBlur in="SourceGraphic" stdDeviation="4.5" result="blur"/>
  <feComposite in="blur" in2="SourceGraphic" operator="arithmetic" k2="4.5" k3="0.3" result="halo"/>
  <feGaussianBlur in="halo" stdDeviation="26" result="spill"/>
  <feComposite in="spill" in2="halo" operator="arithmetic" k2="1.7" k3="0.75" result="around"/>
  <feComposite in="around" in2="SourceGraphic" operator="arithmetic" k2="1" k3="1"/>
  </filter>

  """

// Where bulbs overlap, each channel shows the brightest of them, so that none hides another.
const bulb_layer = """

  <style>#bulbs circle \{ mix-blend-mode: lighten }</style>
  <g id="bulbs" filter="url(#glow)" style="mix-blend-mode:screen">

  """

// This is written a bulb at a time, since the whole of it can be very large.
pub fn write_svg(show: Show, frames: [Frame], add: fn([u8]) fails io.Error) {
  scene = scenery.view_of(show)
  add(before_bulbs(show, scene))
  poster = brightest(frames)
  for bulb in 0..show.bulbs.size { add(bulb_element(show, frames, scene, bulb, poster)) }
  add(after_bulbs(show, frames, scene))
}

// Opens the picture, draws the scenery and opens the bulbs' layer.
fn before_bulbs(show: Show, scene: View) -> Text {
  height = scene.height + chart.height(show)
  var svg = `<svg xmlns="http://www.w3.org/2000/svg" style="background:#04060f" `
  svg += "viewBox=\"0 0 {view.width} {height}\">\n<title>String lights preview</title>\n"
  svg + glow_filter + scenery.draw(show, scene).xml() + bulb_layer
}

// Closes the bulbs' layer, draws the chart and closes the picture.
fn after_bulbs(show: Show, frames: [Frame], scene: View) -> Text {
  "</g>\n{chart.draw(show, meter.measure(show, frames), scene.height)}</svg>\n"
}

// A viewer that can't animate shows this frame.
fn brightest(frames: [Frame]) -> Size {
  frames.find_max_by(frame => frame.colors.sum(each => Int(each.red) + each.green + each.blue))
    else panic("a show has at least one frame")
}

// This is plain text, because Html takes no values in an <animate>. They're numbers and colors.
fn bulb_element(show: Show, frames: [Frame], scene: View, bulb: Size, poster: Size) -> Text {
  // A bulb that never changes has its one color, and any other steps through them all.
  claim result.bytes.starts_with(circle_start(show, scene, bulb, frames[poster].colors[bulb]))
  claim if any frame in frames { frame.colors[bulb] != frames[poster].colors[bulb] } {
    result.bytes.ends_with(` values="`.bytes + steps_of(frames, bulb) + "\"/></circle>\n".bytes)
  } else {
    result == circle_start(show, scene, bulb, frames[poster].colors[bulb]) + "/>\n"
  }

  still = frames[poster].colors[bulb]
  var text = circle_start(show, scene, bulb, still)
  if frames.all(frame => frame.colors[bulb] == still) { return text + "/>\n" }

  values = frames.map(frame => frame.colors[bulb].hex()).join(";")
  text += `><animate attributeName="fill" calcMode="discrete" repeatCount="indefinite"`
  text + " dur=\"{show.timing.seconds()}s\" values=\"{values}\"/></circle>\n"
}

// Returns a bulb's tag, without its closing bracket.
fn circle_start(show: Show, scene: View, bulb: Size, fill: Color) -> Text {
  claim result.bytes.ends_with(` fill="`.bytes + hex_code(fill) + `"`.bytes)
    or result.bytes.ends_with(` fill="`.bytes + hex_code(fill) + `" opacity="0.1"`.bytes)

  position = show.bulbs[bulb].position
  spot = scene.spot(position)
  var text = "<circle cx=\"{spot.x.round_to(1)}\" cy=\"{spot.y.round_to(1)}\""
  text += " r=\"{scenery.bulb_radius(scene)}\" fill=\"{fill.hex()}\""

  // A little light gets round a trunk.
  if is_hidden(position, show.trunks) { text += ` opacity="0.1"` }
  text
}

// The rest is for claims. This lists a bulb's color in every frame.
spec fn steps_of(frames: [Frame], bulb: Size) -> [u8] {
  frames.map(frame => hex_code(frame.colors.get(bulb) else black)).join(";".bytes)
}

// Nothing calls this. It's here to claim that `write_svg` writes every bulb, in wiring order, and
// nothing else but `before_bulbs` and `after_bulbs`.
pub fn pieces_written(show: Show, frames: [Frame]) -> List<List<u8>> {
  spec scene = scenery.view_of(show)
  spec poster = brightest(frames)
  claim if succeeds {
    result.size == 1 + show.bulbs.size + 1 and every bulb in 0..show.bulbs.size {
      result[1 + bulb] == bulb_element(show, frames, scene, bulb, poster).bytes
    }
  }

  claim if succeeds {
    result[0] == before_bulbs(show, scene).bytes
      and result[1 + show.bulbs.size] == after_bulbs(show, frames, scene).bytes
  }

  var pieces = List<List<u8>>()
  write_svg(show, frames, piece => pieces.push(piece))

  pieces
}
