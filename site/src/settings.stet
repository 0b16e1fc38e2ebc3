// How the next stroke will be sown. A stroke takes its own copy of these when it begins, and one
// on a trellis is also told of each new queue.
import storage
import extra/sortable { Move }
import ./rules/family { Queue, Relative, usual_queue }
import ./rules/stroke { Spacing }
import ./shower

// A visit begins with what was last chosen in any tab, and doesn't follow other tabs after that.
// The two are kept apart, so that choosing one doesn't save over another tab's choice of the other.
live kept_queue = storage.slot<Queue>("queue", usual_queue, shows_notice: false)
live kept_spacing = storage.slot("spacing", Spacing.border, shows_notice: false)

pub var queue: Queue = @kept_queue.value
pub var spacing = @kept_spacing.value

pub fn reorder(move: Move<Relative>) {
  var order: List<Relative> = @queue
  move.apply(edit order, relative => relative)
  line_up(Queue.of(order) else panic("a move keeps every row"))
}

pub fn send_first_to_back() {
  line_up(Queue.of(@queue[1..] + @queue[..1]) else panic("nobody has left the queue"))
}

fn line_up(order: Queue) {
  @queue = order
  @kept_queue.set(order)
  shower.reorder(order)
}

pub fn choose(choice: Spacing) {
  @spacing = choice
  @kept_spacing.set(choice)
}
