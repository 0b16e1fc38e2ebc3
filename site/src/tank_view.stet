// The hot-water tank, and how to use it.
import ./commands
import ./rules/tank { full_tank }
import ./shower
import ./stage

pub view TankView() {
  live hot = stage.scene?.hot_left() else full_tank

  <section class="label tank" class.in-use={shower.is_under_way} aria-label="The tank">
    <h2>"The Tank"</h2>
    <div class="reading">
      <Cylinder hot={@hot}/>
      <p>
        <strong class.cold={@hot == 0}>{@hot.with_noun("pint", "pints")}</strong>
        <span>{occupancy(@hot)}</span>
      </p>
    </div>
    if commands.can_run(:finish) {
      <button class="primary" on.click={commands.run(:finish)}>"Finish"</button>
    } else {
      <p class="hint">
        "One tank to a stroke. Linger, and one relative blooms while those behind freeze. Hurry, and all six get a sprig."
      </p>
    }
  </section>
}

fn occupancy(hot: Int) -> Text {
  scene = stage.scene else return "Hot. The bathroom is free."
  "{if hot > 0 { "Hot" } else { "Stone cold" }}. {scene.bather().relative.title} is in."
}

// Hot water floats, so the cold comes up from the bottom.
view Cylinder(hot: Int) {
  <svg viewBox="0 0 70 104" aria-hidden="true" stroke="#33261f" stroke-width="1.2">
    <path d="M35 14V8q0-4 4-4H68M2 90H14" fill="none" stroke-width="6"/>
    <path d="M35 14V8q0-4 4-4H67M3 90H14" fill="none" stroke="#e2b04f" stroke-width="3.6"/>
    <path d="M11 32C11 6 59 6 59 32V100H11Z" fill="#c9803f"/>
    <path d="M16 96V32q1-10 10-14" fill="none" stroke="#f0bd7f" stroke-width="3"/>
    <path d="M9 29H61v4H9ZM9 97H61v5H9Z" fill="#e2b04f"/>
    <rect x="24" y="38" width="24" height="54" fill="#7db4f0"/>
    <rect
      class="hot-water"
      x="24"
      y="38"
      width="24"
      height={54.0 * F64(hot) / F64(full_tank)}
      fill="#d2452f"
    />
    <path d="M42 47h6M42 56h6M38 65h10M42 74h6M42 83h6"/>
  </svg>
}
