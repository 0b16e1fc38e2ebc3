import ./figures { Placing, put_up, ring }
import ./samples { Doodle, packet_of, watered }

test "a packet reads back as it was kept" (doodles: List<Doodle>, dug_up: List<Doodle>) {
  var packet = packet_of(doodles.map(doodle => doodle.stroke()))
  packet.dug_up = dug_up.map(doodle => Frozen.of(doodle.stroke()))
  expect json.try_decode<Packet>(json.encode(packet)) == packet
}

test "a freehand stroke is kept as the very text that it was before there were trellises" {
  queue = `["grandmother","teenager","mother","father","baby","uncle"]`
  kept = `{"queue":` + queue + `,"spacing":"border","steps":[{"x":3,"y":4,"water":5}]}`
  stroke = json.decode<Stroke>(kept)
  expect stroke.trellis is none and json.encode(stroke) == kept
}

test "a trellis reads back with all of its wire" (placing: Placing, pause: u8) {
  packet = packet_of([watered(put_up(ring(), placing), [0, Int(pause)])])
  expect json.try_decode<Packet>(json.encode(packet)) == packet
}
