import ./samples { border_with_pauses }

type Command = sow(pause: u8) | clear | undo | redo

test "any run of commands matches a plain list of versions" (commands: List<Command>) {
  var draft = Draft(), versions: List<Packet> = [Packet {}], at = 0
  for command in commands {
    var next = copy versions[at]
    match command {
      :sow(pause) => {
        stroke = Frozen.of(border_with_pauses([Int(pause)]))
        draft.sow(stroke)
        next.strokes.push(stroke)
      }
      :clear => {
        draft.clear()
        next = Packet {}
      }
      :undo => draft.undo()
      :redo => draft.redo()
    }

    if next != versions[at] {
      versions = versions[..at + 1] + [next]
      at += 1
    }

    if command == :undo { at = max(at - 1, 0) }
    if command == :redo { at = min(at + 1, versions.size - 1) }
    expect draft.packet == versions[at]
    expect draft.can_undo() == (at > 0) and draft.can_redo() == (at < versions.size - 1)
  }
}
