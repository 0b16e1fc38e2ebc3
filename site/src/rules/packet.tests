import ./samples { Doodle, packet_of }

test "a packet reads back as it was kept" (doodles: List<Doodle>, dug_up: List<Doodle>) {
  var packet = packet_of(doodles.map(doodle => doodle.stroke()))
  packet.dug_up = dug_up.map(doodle => Frozen.of(doodle.stroke()))
  expect json.try_decode<Packet>(json.encode(packet)) == packet
}
