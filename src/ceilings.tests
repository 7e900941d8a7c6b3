import ./reader

// The first bulb draws a milliwatt for each step of a channel, and 10 more when it's idle. The
// second is on another supply.
fn ceilings_for(milliwatts: Int, priorities: [Str]) -> List<Gain> {
  show = reader.read_show("""
    supply plug watts={F64(milliwatts) / 1000}
    supply other watts=0
    hook left at=0,2,0
    hook right at=4,2,0
    string a hooks=left,right supply=plug bulbs=1 watts=0.765 idle=0.01
    string b hooks=left,right supply=other bulbs=1 watts=100
    {priorities.map(priority => "glow p{priority} color=#640000 priority={priority}").join("\n")}
    """)
  (light, floors) = (layers.layers_at(show, 0), layers.floors_of(show))
  Demand { show, supply: 0, layers: light, floors }.find_ceilings()
}

test "a frame that exactly fits isn't dimmed" {
  expect ceilings_for(210, ["5", "-1"]) == [10_000, 10_000]
  expect ceilings_for(10, []) == []
}

test "the lowest priority gives way first, by as little as it can" {
  expect ceilings_for(209, ["5", "-1"]) == [9999, 10_000]
  expect ceilings_for(160, ["5", "-1"]) == [5099, 10_000]
  expect ceilings_for(60, ["5", "-1"]) == [0, 5099]
  expect ceilings_for(10, ["5", "-1"]) == [0, 99]
}

test "light that's past 255 costs nothing" {
  expect ceilings_for(265, ["1", "2", "3"]) == [10_000, 10_000, 10_000]
  expect ceilings_for(264, ["1", "2", "3"]) == [5499, 10_000, 10_000]
}
