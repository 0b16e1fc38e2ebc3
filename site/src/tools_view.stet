// The controls beside the packet.
import ./rules/stroke { Spacing }
import ./settings

pub view ToolsView() {
  <section class="label tools" aria-label="Tools">
    <h2>"Spacing"</h2>
    <div class="choices" role="group" aria-label="Spacing">
      for spacing in Spacing.all {
        <button aria-pressed={settings.spacing == spacing} on.click={settings.choose(spacing)}>
          {spacing.label}
        </button>
      }
    </div>
    <p class="hint">{describe(settings.spacing)}</p>
  </section>
}

table describe(spacing: Spacing) -> Str {
  :lettering => "Short turns. Six make a letter."
  :border    => "Fair turns. Six cross the packet."
  :wreath    => "Long turns. Six go right round."
}
