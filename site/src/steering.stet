// Drawing by keyboard. The arrow keys carry the shower, Shift hurries it, and Space turns it on and
// off. On a trellis, any arrow carries it forward.
import ./art/paper { bed_size }
import ./rules/point { Point }
import ./shower

// Crossing the bed at this speed leaves a little hot water over.
const distance_per_second = 280.0

// With Shift held, even a wreath's long turns are modest.
const hurried_distance_per_second = 840.0

var held_arrows = Set<Text>()
var is_hurrying = false
var position = Point(60.0, bed_size.y / 2.0)

table direction_of(key: Str) -> Point? {
  "ArrowLeft"  => Point(-1.0, 0.0)
  "ArrowRight" => Point(1.0, 0.0)
  "ArrowUp"    => Point(0.0, -1.0)
  "ArrowDown"  => Point(0.0, 1.0)
  else         => none
}

pub fn press(event: KeyEvent) {
  @is_hurrying = event.shift
  is_ours = event.key == " " or direction_of(event.key) is not none
  if not is_ours or event.alt or event.ctrl or event.meta { return }
  event.prevent_default()
  if event.repeat { return }

  @position = shower.aim else @position
  if event.key != " " {
    @held_arrows.add(event.key)
  } else if shower.is_on {
    shower.turn_off(:keyboard)
  } else {
    shower.turn_on(:keyboard, @position)
  }
}

pub fn release(event: KeyEvent) {
  @is_hurrying = event.shift
  @held_arrows.swap_remove(event.key)
}

// Once the bed has lost the focus, it won't hear of any more keys.
pub fn let_go() {
  @held_arrows = Set<Text>()
  shower.interrupt(:keyboard)
  shower.hang_up()
}

task steer {
  run while not @held_arrows.is_empty()

  var last_frame = await Window.next_frame()
  loop {
    now = await Window.next_frame()
    speed = if @is_hurrying { hurried_distance_per_second } else { distance_per_second }
    distance = speed * (now - last_frame) / 1000.0
    last_frame = now
    if shower.is_on_trellis {
      shower.go_forward(:keyboard, distance)
      continue
    }

    for key in @held_arrows {
      if direction_of(key) is some(direction) { @position += direction * distance }
    }

    @position = Point(@position.x.clamp(0.0, bed_size.x), @position.y.clamp(0.0, bed_size.y))
    shower.move(:keyboard, @position)
  }
}
