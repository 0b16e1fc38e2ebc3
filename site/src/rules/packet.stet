// The packet is its strokes and nothing else. The picture and the advice are both worked out from
// it, so putting a packet back puts both of them back.
import json { Json }
import ./stroke { Stroke }

// The strokes are frozen so that the packets in the undo history can share them.
pub data Packet is Json { strokes: List<Frozen<Stroke>> = [] }
