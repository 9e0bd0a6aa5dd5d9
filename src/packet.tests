import random
import ./habits
import ./season

fn packet_for(method: Method) -> Packet {
  var rng = random.new(3)
  Packet(2, "Early Glory", "Mabel Pulsifer", season.swim([method], :fair, edit rng).diaries[0])
}

fn typed(packet: Packet, original: Packet? = none) -> Text {
  var speaker = Voice(random.new(1))
  packet.typed(original, edit speaker)
}

test "every method's packet is a neat box, with its own directions and yield" {
  for method in habits.all_methods() {
    packet = packet_for(method)
    lines = typed(packet).lines().map(line => copy line)
    expect lines.all(line => line.size == 66)
    inside = lines.map(line => copy line[6..65].trim()).join(" ")
    expect inside.contains(
      "DIRECTIONS: {method.directions()} YIELD: {packet.harvest.with_commas()} grains"
    )
  }
}

test "a revival is sold as new, and owns up in the small print" {
  packet = packet_for(habits.tradition)
  expect typed(packet, packet).contains("*** NE")
  expect typed(packet, packet).contains("(Any resemblance to Early Glory is exact.)")
  expect not typed(packet).contains("*** NE")
}

test "the picture shows the champion's own day" {
  rows = picture.draw(Method { rising: :steady, route: :backward, nerve: :bold, depth: :deep })
  expect rows[1].trim() == "&&&&&                   --(_)--                   &&&&&"
  expect rows[5].trim_end() == `       > > > > > > > > > > > > > > > > > > / ^ _ ^ \`
}
