import json
import ./samples { border_with_pauses, line_through, packet_of }

type Command = sow(pause: u8) | dig_up | undo | redo

test "any run of commands matches a plain list of versions" (commands: List<Command>) {
  var draft = Draft.resume(Packet {}), versions: List<Packet> = [Packet {}], at = 0
  for command in commands {
    var next = copy versions[at]
    match command {
      :sow(pause) => {
        stroke = Frozen.of(border_with_pauses([Int(pause)]))
        draft.sow(stroke)
        next.strokes.push(stroke)
      }
      :dig_up => {
        draft.dig_up()
        if not next.strokes.is_empty() { next = Packet { dug_up: next.strokes } }
      }
      :undo => draft.undo()
      :redo => draft.redo()
    }

    if next != versions[at] {
      versions = versions[..at + 1] + [next]
      at += 1
    }

    if command == :undo { at = max(at - 1, 0) }
    if command == :redo { at = min(at + 1, versions.size - 1) }
    expect draft.packet == versions[at]
    expect draft.can_undo() == (at > 0) and draft.can_redo() == (at < versions.size - 1)
  }
}

// No two of these are alike.
fn taps(count: Size) -> Packet {
  packet_of(List.filled_by(count, i => line_through([(F64(i % 800), F64(i / 800), 0)])))
}

// The packet, and then each one that Undo brings back.
fn versions_of(take draft: Draft) -> List<Packet> {
  var versions: List<Packet> = [draft.packet]
  while draft.can_undo() {
    draft.undo()
    versions.push(draft.packet)
  }

  versions
}

// With only two strokes to choose from, short packets often begin alike.
type Picks = List<Bool> where it.size <= 5
type Changes = List<Picks> where it.size <= 12

test "Undo takes back another tab's strokes one by one, and then brings back all that it could before" (
  changes: Changes,
) {
  choices = taps(2).strokes
  var draft = Draft.resume(Packet {})
  for picks in changes {
    packet = Packet { strokes: picks.map(is_first => choices[if is_first { 0 } else { 1 }]) }
    before = versions_of(draft)
    var expected: List<Packet> = [packet], strokes = copy packet.strokes
    while strokes.size > before[0].strokes.size or strokes != before[0].strokes[..strokes.size] {
      _ = strokes.pop()
      expected.push(Packet { strokes })
    }

    expected += if strokes == before[0].strokes { before[1..] } else { before }
    draft.take_up(packet)
    expect versions_of(draft) == expected
  }
}

// The claims about long runs leave out a full history, so they rest on this.
test "the history isn't full until it has 1,000 changes" {
  var draft = Draft.resume(Packet {})
  tap = taps(1).strokes[0]
  for change in 0..1000 {
    if change % 111 == 0 { expect not is_full(draft) }
    if change % 2 == 0 { draft.sow(tap) } else { draft.dig_up() }
  }

  expect is_full(draft) and not is_full(undone(draft))
}

test "a resumed packet is undone a stroke at a time, and redone" {
  count = each(3, 1000, 1003)
  packet = taps(count)
  var draft = Draft.resume(packet)
  for left in reverse 0..count {
    draft.undo()
    expect draft.packet.strokes == packet.strokes[..left]
  }

  expect not draft.can_undo()
  for _ in 0..count { draft.redo() }
  expect draft.packet == packet and not draft.can_redo()
}

test "another tab's change can be undone when the history is full" {
  var draft = Draft.resume(taps(1000))
  draft.take_up(taps(3))
  expect draft.packet == taps(3) and undone(draft).packet == taps(1000)
}

fn reloaded(draft: Draft) -> Draft {
  Draft.resume(json.try_decode<Packet>(json.encode(draft.packet)) else panic("it reads back"))
}

// A tab hears nothing until it's switched to, so it may have missed any number of changes.
type Event = sow(is_first: Bool) | dig_up | undo | redo | reload | switch_tab

test "whatever two tabs do, Undo can bring back what was last dug up" (events: List<Event>) {
  choices = taps(2).strokes
  var draft = Draft.resume(Packet {})
  var other = Draft.resume(Packet {})
  var buried: List<Frozen<Stroke>>? = none
  for event in events {
    before = copy draft.packet.strokes
    match event {
      :sow(is_first) => draft.sow(choices[if is_first { 0 } else { 1 }])
      :dig_up => draft.dig_up()
      :undo => draft.undo()
      :redo => draft.redo()
      :reload => draft = reloaded(draft)
      :switch_tab => {
        other.take_up(draft.packet)
        draft = replace(edit other, draft)
      }
    }

    // A Redo may redo a digging up, or the other tab's Undo of one.
    is_dug_up = not before.is_empty() and draft.packet == Packet { dug_up: before }
    if event == :dig_up and not before.is_empty() { buried = before }
    if event == :redo and is_dug_up { buried = before }
    if event is :undo | :redo and buried == draft.packet.strokes { buried = none }
    strokes = buried else continue
    for visit in [draft, reloaded(draft)] {
      expect versions_of(visit).any(version => version.strokes == strokes)
    }
  }
}

test "what was dug up can be brought back from under more strokes than the history has changes" {
  var draft = Draft.resume(taps(2))
  draft.dig_up()
  for stroke in taps(1003).strokes { draft.sow(stroke) }
  for visit in [draft, reloaded(draft)] {
    sizes = versions_of(visit).map(version => version.strokes.size)
    expect sizes == List.filled_by(1004, i => 1003 - i) + [2, 1, 0]
  }
}
