// The packet that's being worked on.
import ./rules/advice { advice_for }
import ./rules/draft { Draft }
import ./rules/stroke { Stroke }

var draft = Draft()

pub live packet = @draft.packet
pub live advice = advice_for(@packet)
pub live can_undo = @draft.can_undo()
pub live can_redo = @draft.can_redo()

pub fn sow(stroke: Stroke) { @draft.sow(Frozen.of(stroke)) }

pub fn clear() { @draft.clear() }

pub fn undo() { @draft.undo() }

pub fn redo() { @draft.redo() }
