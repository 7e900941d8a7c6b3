import ./playback { play }
import ./reader { read_show }

// Charts ten minutes of 100 bulbs, which ask for 30 W in one frame. Returns the red shapes.
fn red_shapes(watts: Str, start: Int) -> List<Text> {
  show = read_show("""
    show length=600 fps=30 ease=0
    supply plug watts={watts}
    hook left at=0,2,0
    hook right at=4,2,0
    string eaves hooks=left,right supply=plug bulbs=100 watts=0.3
    glow base brightness=20
    glow flash color=white start={start} end={start}.03 priority=1
    """)
  svg = draw(show, meter.measure(show, play(show)), 100)
  svg.lines()
    .filter(line => line.starts_with("<path") and line.contains(red))
    .map(line => Text(line))
}

test "an overload of one frame is marked from its limit to its peak, and two pixels each way" {
  (watts, start, shape) = each(
    ("10", 300, "M485,-19V-54H487V-19Z"),
    ("29.999", 300, "M485,-55V-57H487V-55Z"),
    ("10", 0, "M0,-19V-54H2V-19Z"),
  )
  expect red_shapes(watts, start).last()
    == "<path transform=\"translate(200,172)\" d=\"{shape}\" fill=\"#8f3040\"/>"
}

test "a supply that only reaches its limit has no red" { expect red_shapes("30", 300).is_empty() }

test "a long overload has one mark for each column, however many frames it has" {
  expect marks_for(List.filled(100_000, 2), 1).size == columns - 1
}
