// The growing advice that's printed on the packet.
import ./family { Relative, family_size }
import ./packet { Packet }
import ./turns { Condition, Turn, condition_after, has_late_frost, pints_used, turns_of }

// Coming up the same way this many times running is a habit, and gets firmer advice.
const habit_length = 3

pub data Note { key relative: Relative, text: Text }

// The headline is about the latest sowing, and there's a note for each relative.
pub data Advice { headline: Text, notes: List<Note>, tally: Text }

pub fn advice_for(packet: Packet) -> Advice {
  sowings = packet.strokes.map(stroke => turns_of(stroke.value))
  Advice {
    headline: headline(sowings),
    notes: Relative.all.map(relative => Note { relative, text: note(relative, sowings) }),
    tally: tally(sowings),
  }
}

fn headline(sowings: [List<Turn>]) -> Text {
  // It never denies frost that the tally counts, and only speaks of further frost if there's been
  // some.
  claim if result.starts_with("No frost") { sowings.all(turns => cases_of_frost(turns) == 0) }
  claim if result.starts_with("No further frost") {
    sowings.any(turns => cases_of_frost(turns) > 0)
  }

  latest = sowings.last() else return "Sow in a queue. Water once."
  thirstiest = latest.min_by(turn => -turn.pints) else panic("a sowing has six turns")
  culprit = thirstiest.bather.in_sentence()
  frozen = latest.filter(turn => condition_after(turn.pints) == :frozen)
  if frozen.size == family_size - 1 { return "For best results, grow {culprit} alone." }
  if frozen.first() is some(victim) {
    return "Do not sow {victim.bather.in_sentence()} behind {culprit}."
  }

  if has_late_frost(latest) {
    return "Late frost. Bring {latest[family_size - 1].bather.in_sentence()} in sooner."
  }

  if condition_after(thirstiest.pints) == :modest { return "A fair crop. Nobody is satisfied." }
  if latest.all(turn => condition_after(turn.pints) != :modest) {
    return "All six have thrived. This should not be relied upon."
  }

  if sowings.any(turns => cases_of_frost(turns) > 0) {
    return "No further frost, but keep an eye on {culprit}."
  }

  "No frost, but keep an eye on {culprit}."
}

fn note(relative: Relative, sowings: [List<Turn>]) -> Text {
  record = sowings
    .flat_map(turns => turns.filter(turn => turn.bather == relative))
    .map(turn => condition_after(turn.pints))
  latest = record.last() else return unsown_note(relative)
  is_habit = record.size >= habit_length
    and record[record.size - habit_length..].all(condition => condition == latest)
  if is_habit { habit_note(relative, latest) } else { first_note(relative, latest) }
}

fn tally(sowings: [List<Turn>]) -> Text {
  if sowings.is_empty() { return "Contents: six relatives. Towels included." }
  pints = sowings.sum(turns => pints_used(turns))
  cases = sowings.sum(turns => cases_of_frost(turns))
  [
    sowings.size.with_noun("sowing", "sowings"),
    "{pints.with_commas()} pints of hot water",
    cases.with_noun("case of frost", "cases of frost"),
  ].join(" · ")
}

fn cases_of_frost(turns: [Turn]) -> Int {
  // Frost is counted exactly when someone had no hot water, or a step of the line was cold.
  claim (result > 0) == turns.any(turn => turn.pints == 0 or turn.cold_from < turn.to)

  if has_late_frost(turns) { return 1 }
  turns.count(turn => condition_after(turn.pints) == :frozen)
}

table unsown_note(relative: Relative) -> Str {
  :grandmother => "Grandmother is long established."
  :teenager    => "The Teenager is slow to emerge."
  :mother      => "Mother is up before the others."
  :father      => "Father disputes the need for heat."
  :baby        => "Baby may come up at any hour."
  :uncle       => "Uncle appears without being sown."
}

table first_note(relative: Relative, condition: Condition) -> Str {
  :grandmother | :frozen      => "Grandmother has known worse winters."
  :grandmother | :modest      => "Grandmother makes do."
  :grandmother | :flourishing => "Grandmother climbs without assistance."
  :grandmother | :steaming    => "Grandmother should not be hurried."
  :teenager    | :frozen      => "The Teenager did not ask to be sown."
  :teenager    | :modest      => "The Teenager does the minimum."
  :teenager    | :flourishing => "The Teenager resents training."
  :teenager    | :steaming    => "The Teenager will be out in a minute."
  :mother      | :frozen      => "Mother says that it is fine."
  :mother      | :modest      => "Mother manages on very little."
  :mother      | :flourishing => "Mother responds to being left alone."
  :mother      | :steaming    => "Mother blooms behind a locked door."
  :father      | :frozen      => "Father finds frost bracing."
  :father      | :modest      => "Father considers this ample."
  :father      | :flourishing => "Father may begin to hum."
  :father      | :steaming    => "Father is only testing the boiler."
  :baby        | :frozen      => "Baby is hardy, and will remember this."
  :baby        | :modest      => "Baby needs only a rinse."
  :baby        | :flourishing => "Baby is large for the time of year."
  :baby        | :steaming    => "Baby spreads if not watched."
  :uncle       | :frozen      => "Uncle tolerates cold."
  :uncle       | :modest      => "Uncle forms a small, firm head."
  :uncle       | :flourishing => "Uncle broadens with age."
  :uncle       | :steaming    => "Uncle should not be boiled."
}

table habit_note(relative: Relative, condition: Condition) -> Str {
  :grandmother | :frozen      => "Grandmother is revising her will."
  :grandmother | :modest      => "Grandmother recalls a tin bath."
  :grandmother | :flourishing => "Grandmother will outlast the trellis."
  :grandmother | :steaming    => "Grandmother now holds up the wall."
  :teenager    | :frozen      => "The Teenager still refuses a coat."
  :teenager    | :modest      => "The Teenager is dormant, not dead."
  :teenager    | :flourishing => "The Teenager has outgrown the pot."
  :teenager    | :steaming    => "The Teenager is classed as invasive."
  :mother      | :frozen      => "Mother has said that it is fine."
  :mother      | :modest      => "Mother is keeping a list."
  :mother      | :flourishing => "Mother could get used to this."
  :mother      | :steaming    => "Mother is not taking questions."
  :father      | :frozen      => "Father is pleased about the bill."
  :father      | :modest      => "Father has been timing everyone."
  :father      | :flourishing => "Father has reached the second verse."
  :father      | :steaming    => "Father cannot account for the bill."
  :baby        | :frozen      => "Baby keeps well, like other peas."
  :baby        | :modest      => "Baby remains sticky in places."
  :baby        | :flourishing => "Baby will shortly need repotting."
  :baby        | :steaming    => "Baby now runs the household."
  :uncle       | :frozen      => "Uncle may be left out all winter."
  :uncle       | :modest      => "Uncle is technically a sprout."
  :uncle       | :flourishing => "Uncle was only staying the weekend."
  :uncle       | :steaming    => "Uncle can be smelt from the road."
}
