// How the next stroke will be sown. A stroke takes its own copy of these when it begins.
import extra/sortable { Move }
import ./rules/family { Queue, Relative, usual_queue }
import ./rules/stroke { Spacing }

pub var queue: Queue = usual_queue
pub var spacing = Spacing.border

pub fn reorder(move: Move<Relative>) {
  var order: List<Relative> = @queue
  move.apply(edit order, relative => relative)
  @queue = Queue.of(order) else panic("a move keeps every row")
}

pub fn send_first_to_back() {
  @queue = Queue.of(@queue[1..] + @queue[..1]) else panic("nobody has left the queue")
}

pub fn choose(choice: Spacing) { @spacing = choice }
