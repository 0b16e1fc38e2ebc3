// The packet that's being worked on.
import ./rules/advice { advice_for }
import ./rules/packet { Packet }
import ./rules/stroke { Stroke }

pub var packet = Packet {}
pub live advice = advice_for(@packet)

pub fn sow(stroke: Stroke) { @packet.strokes.push(Frozen.of(stroke)) }
