// What the buttons and the shortcuts do, including in the middle of a stroke.
import browser
import widgets/shortcuts
import ./album
import ./picture_file
import ./shower

pub type Command = undo | redo | dig_up | save | abandon | finish

const keys: List<shortcuts.Command<Command>> = [
  shortcuts.Command { id: :undo, label: "Undo", keys: "mod+z" },
  shortcuts.Command { id: :redo, label: "Redo", keys: "mod+shift+z" },
  shortcuts.Command { id: :redo, label: "Redo", keys: "mod+y" },
  shortcuts.Command { id: :save, label: "Save as a picture", keys: "mod+s" },
  shortcuts.Command { id: :abandon, label: "Abandon the stroke", keys: "escape" },
  shortcuts.Command { id: :finish, label: "Finish", keys: "enter" },
]

var listener = shortcuts.Listener()

pub fn press(event: KeyEvent) {
  // Enter on a button presses that button, or Undo would finish the stroke that it should abandon.
  if event.key == "Enter" and document.active_element?.matches("button:enabled") == true { return }

  // While a picture is printing, Ctrl+S mustn't fall through to the browser's own Save.
  ours = keys.filter(key => can_run(key.id) or (key.id == :save and picture_file.save.running))
  command = @listener.press(event, ours) else return

  // Any command would end the stroke, and a key that's repeating was pressed for something else.
  if event.repeat and shower.is_under_way { return }
  if can_run(command) { run(command) }
}

pub fn can_run(command: Command) -> Bool {
  match command {
    :undo => album.can_undo or shower.is_under_way
    :redo => album.can_redo and not shower.is_under_way
    :dig_up => has_finished_picture()
    :save => has_finished_picture() and not picture_file.save.running
    :abandon => shower.is_under_way
    :finish => shower.is_on_trellis
  }
}

fn has_finished_picture() -> Bool {
  not album.packet.strokes.is_empty() and not shower.is_under_way
}

pub fn run(command: Command) {
  // A stroke in progress is the latest change, so it's all that Undo takes back.
  was_drawing = shower.is_under_way
  if command != :finish { shower.abandon() }
  match command {
    :undo => if not was_drawing { album.undo() }
    :redo => album.redo()
    :dig_up => album.dig_up()
    :save => picture_file.save(album.packet)
    :abandon => {}
    :finish => shower.finish()
  }
}
