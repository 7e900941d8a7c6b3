// What `svg` draws.
import server/scenarios { run_command }
import ../main { output_for }
import ./shows { two_supplies, with_porch }

test "the picture steps each bulb through the table's colors" with scenarios {
  with_porch(() => {
    circles = run_command("svg porch").stdout
      .lines()
      .filter(line => line.starts_with("<circle"))
      .map(line => Text(line))
    expect circles.size == 3
    expect circles[0].contains(`dur="1.5s" values="#0000c8;#ff0064;#0000c8"`)
    expect circles[1].contains(`dur="1.5s" values="#00c800;#ff6400;#00c800"`)
    expect circles[1].contains(`fill="#ff6400"`)  // A still viewer gets the brightest frame.
  })
}

fn circles_for(show: Str) -> List<Text> {
  svg = output_for("svg", show)
  svg.lines().filter(line => line.starts_with("<circle")).map(line => Text(line))
}

// The scene is 11 m wide and 3 m high, so it's drawn at 100 pixels to the meter.
test "the picture has each bulb in its place, and never blends two frames" with scenarios {
  show = """
    show length=2 fps=1
    supply plug watts=9
    hook left at=0,1,0
    hook middle at=8,3,0
    hook right at=11,2,0
    string steady hooks=left,middle supply=plug bulbs=3 watts=1
    string flashing hooks=right,middle supply=plug bulbs=1 watts=1
    glow base color=#010203,#a0b0c0
    glow flash color=#100000 on=flashing start=1
    """
  expect circles_for(show) == [
    `<circle cx="50" cy="250" r="2.5" fill="#010203"/>`,
    `<circle cx="450" cy="150" r="2.5" fill="#a0b0c0"/>`,
    `<circle cx="850" cy="50" r="2.5" fill="#010203"/>`,
    `<circle cx="1000" cy="100" r="2.5" fill="#b0b0c0"><animate attributeName="fill" calcMode="discrete" repeatCount="indefinite" dur="2s" values="#a0b0c0;#b0b0c0"/></circle>`,
  ]
}

test "the picture fades only the bulbs that are behind a trunk" with scenarios {
  expect circles_for(two_supplies).map(circle => circle.contains("opacity"))
    == [false, false, false, true, true, false, false]
}
