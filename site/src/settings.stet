// How the next stroke will be sown. A stroke takes its own copy of these when it begins.
import storage
import ./rules/family { Queue, usual_queue }
import ./rules/stroke { Spacing }

// A visit begins with what was last chosen in any tab, and doesn't follow other tabs after that.
// The two are kept apart, so that choosing one doesn't save over another tab's choice of the other.
live kept_queue = storage.slot<Queue>("queue", usual_queue, shows_notice: false)
live kept_spacing = storage.slot("spacing", Spacing.border, shows_notice: false)

pub var queue: Queue = @kept_queue.value
pub var spacing = @kept_spacing.value

pub fn line_up(order: Queue) {
  @queue = order
  @kept_queue.set(order)
}

pub fn choose(choice: Spacing) {
  @spacing = choice
  @kept_spacing.set(choice)
}
