import ./samples { border_with_pauses, line_through, packet_of }

type Command = sow(pause: u8) | clear | undo | redo

test "any run of commands matches a plain list of versions" (commands: List<Command>) {
  var draft = Draft(), versions: List<Packet> = [Packet {}], at = 0
  for command in commands {
    var next = copy versions[at]
    match command {
      :sow(pause) => {
        stroke = Frozen.of(border_with_pauses([Int(pause)]))
        draft.sow(stroke)
        next.strokes.push(stroke)
      }
      :clear => {
        draft.clear()
        next = Packet {}
      }
      :undo => draft.undo()
      :redo => draft.redo()
    }

    if next != versions[at] {
      versions = versions[..at + 1] + [next]
      at += 1
    }

    if command == :undo { at = max(at - 1, 0) }
    if command == :redo { at = min(at + 1, versions.size - 1) }
    expect draft.packet == versions[at]
    expect draft.can_undo() == (at > 0) and draft.can_redo() == (at < versions.size - 1)
  }
}

// No two of these are alike.
fn taps(count: Size) -> Packet {
  packet_of(List.filled_by(count, i => line_through([(F64(i % 800), F64(i / 800), 0)])))
}

// The claims about long runs leave out a full history, so they rest on this.
test "the history isn't full until it has 1,000 steps" {
  var draft = Draft()
  tap = taps(1).strokes[0]
  for step in 0..1000 {
    if step % 111 == 0 { expect not is_full(draft) }
    if step % 2 == 0 { draft.sow(tap) } else { draft.clear() }
  }

  expect is_full(draft) and not is_full(undone(draft))
}

test "a resumed packet is undone a stroke at a time for 1,000 steps, and redone" {
  count = each(3, 1000, 1003)
  packet = taps(count)
  kept = max(count - 1000, 0)
  var draft = Draft.resume(packet)
  for left in reverse kept..count {
    draft.undo()
    expect draft.packet.strokes == packet.strokes[..left]
  }

  expect not draft.can_undo()
  for _ in kept..count { draft.redo() }
  expect draft.packet == packet and not draft.can_redo()
}
