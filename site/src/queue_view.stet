// The queue for the shower, which can be put in another order.
import browser
import icons { Icon }
import extra/sortable { Move, Sortable }
import ./album
import ./art/faces { draw_standing }
import ./graphics
import ./rules/family { Queue, Relative }
import ./rules/point { Point }
import ./rules/turns { Turn, turns_of }
import ./settings
import ./shower
import ./stage

// The turns that have been taken in this stroke, or between strokes in the last one.
live turns: List<Turn> =
  stage.scene?.turns else album.packet.strokes.last().map(stroke => turns_of(stroke.value)) else []

pub view QueueView() {
  <section class="label queue" aria-label="The queue">
    <h2>"The Queue"</h2>
    <p class="hint">"The top one goes in first. Drag to reorder."</p>
    <Sortable
      items={settings.queue}
      id={relative => relative}
      name={relative => relative.title}
      label="Order of bathing"
      on.move={reorder(value)}
    >
      view row(relative) { <Bather relative={relative}/> }
    </Sortable>
    <button on.click={send_first_to_back()}>
      <Icon name={icons.corner_left_down}/>"Send the first to the back"
    </button>
  </section>
}

fn reorder(move: Move<Relative>) {
  var order: List<Relative> = settings.queue
  move.apply(edit order, relative => relative)
  line_up(Queue.of(order) else panic("a move keeps every row"))
}

fn send_first_to_back() {
  line_up(
    Queue.of(settings.queue[1..] + settings.queue[..1]) else panic("nobody has left the queue")
  )
}

// A stroke on a trellis follows the new queue at once.
fn line_up(order: Queue) {
  settings.line_up(order)
  shower.reorder(order)
}

view Bather(relative: Relative) {
  <div class="bather" class.bathing={stage.scene?.bather().relative == relative}>
    <canvas
      key={graphics.resets}
      width="120"
      height="204"
      aria-hidden="true"
      on.mount={paint_portrait(element, relative)}
    ></canvas>
    <div>
      <strong>{relative.title}</strong>
      <span>{relative.plant}</span>
      <i lang="la">{relative.latin}</i>
    </div>
    if @turns.first_where(turn => turn.bather == relative) is some(turn) {
      <p class="share" class.cold={turn.pints == 0}>
        <b>"{turn.pints} "</b>
        if turn.pints == 1 { "pint" } else { "pints" }
      </p>
    }
  </div>
}

fn paint_portrait(canvas: HTMLCanvasElement, relative: Relative) {
  pen = canvas.get_context("2d") else return
  draw_standing(pen, relative, Point(60.0, 200.0), 1.72)
}
