import ./samples { Doodle, packet_of }

test "a packet reads back as it was kept" (doodles: List<Doodle>) {
  packet = packet_of(doodles.map(doodle => doodle.stroke()))
  expect json.try_decode<Packet>(json.encode(packet)) == packet
}
