// The controls beside the packet.
import icons { Icon }
import ./commands { Command }
import ./picture_file
import ./rules/stroke { Spacing }
import ./settings
import ./trellis
import ./trellis_view { TrellisView }

pub view ToolsView() {
  <section class="label" aria-label="Spacing">
    <h2>"Spacing"</h2>
    <div class="choices">
      for spacing in Spacing.all {
        <button aria-pressed={settings.spacing == spacing} on.click={settings.choose(spacing)}>
          {spacing.label}
        </button>
      }
    </div>
    <p class="hint">
      if trellis.is_chosen {
        "This sets the size of the plants."
      } else {
        {describe(settings.spacing)}
      }
    </p>
  </section>
  <TrellisView/>
  <section class="label" aria-label="The packet">
    <h2>"The Packet"</h2>
    <div class="choices">
      <CommandButton command={:undo}><Icon name={icons.undo_2}/>"Undo"</CommandButton>
      <CommandButton command={:redo}><Icon name={icons.redo_2}/>"Redo"</CommandButton>
    </div>
    <CommandButton command={:dig_up}><Icon name={icons.shovel}/>"Dig it all up"</CommandButton>
    <CommandButton command={:save} class="primary" aria-busy={picture_file.save.running}>
      <Icon name={icons.download}/>
      if picture_file.progress is some(progress) {
        "Printing… {progress.done} of {progress.total}"
      } else {
        "Save as a picture"
      }
    </CommandButton>
  </section>
}

view CommandButton(command: Command, children: view(), ...button) {
  <button disabled={not commands.can_run(command)} on.click={commands.run(command)} ...>
    children()
  </button>
}

table describe(spacing: Spacing) -> Str {
  :lettering => "Short turns. Six make a letter."
  :border    => "Fair turns. Six cross the packet."
  :wreath    => "Long turns. Six go right round."
}
