// The shower draws a wreath by itself, to show a newcomer what to do.
import ./album
import ./rules/specimen { specimen_after, specimen_pints }
import ./rules/stroke { Stroke }
import ./shower { pints_by_next_frame }
import ./trellis

// It gives way for good once someone takes the shower or chooses a trellis, or strokes come from
// anywhere else.
pub live has_given_way =
  shower.has_been_taken or trellis.has_been_chosen or album.can_undo or album.can_redo

var drawn: Stroke? = none

// The wreath so far, while it's being drawn.
pub live stroke: Stroke? = if @has_given_way { none } else { @drawn }

task demonstrate {
  run while not @has_given_way

  if Window.matches_media("(prefers-reduced-motion: reduce)") { return }
  started = await Window.next_frame()
  var poured = 0
  while poured < specimen_pints {
    @drawn = specimen_after(poured)
    poured = await pints_by_next_frame(started)
  }

  @drawn = none
}
