// The panel that puts up a trellis.
import ./rules/figures { Percent, Placing }
import ./rules/word { Reading }
import ./shower
import ./trellis { Shape }

pub view TrellisView() {
  <section class="label" aria-label="Trellis">
    <h2>"Trellis"</h2>
    <div class="choices">
      for shape in Shape.all {
        <button
          aria-pressed={trellis.shape == shape}
          disabled={shower.is_under_way}
          on.click={trellis.choose(shape)}
        >
          {shape.label}
        </button>
      }
    </div>
    if trellis.shape == :word { <WordBox/> }
    if trellis.is_chosen {
      <Sliders placing={trellis.placing}/>
      <p class="hint">
        "Press anywhere in the picture. Move any way to go forward, and hold still to linger. Lift to rest, and press to carry on. Lift at the end, or Finish."
      </p>
      <p class="hint">"Reorder the queue at any time to choose who goes in next."</p>
    } else {
      <p class="hint">"Put up a wire, and water along it."</p>
    }
  </section>
}

view WordBox() {
  <div>
    <input
      aria-label="Your word"
      aria-describedby="complaint"
      aria-invalid={trellis.reading == :unfit}
      autocomplete="off"
      spellcheck="false"
      disabled={shower.is_under_way}
      value={trellis.typed}
      on.input={trellis.spell(value)}
    />
    <p id="complaint" class="hint" role="status">{complaint(trellis.reading)}</p>
  </div>
}

table complaint(reading: Reading) -> Str {
  :word(_) => ""
  :blank   => "Type a word."
  :unfit   => "Up to eight letters, digits or spaces."
}

view Sliders(placing: Placing) {
  <div>
    <Slider
      name="Size"
      percent={placing.size}
      on.slide={trellis.place(Placing { ..placing, size: value })}
    />
    <Slider
      name="Across"
      percent={placing.across}
      on.slide={trellis.place(Placing { ..placing, across: value })}
    />
    <Slider
      name="Down"
      percent={placing.down}
      on.slide={trellis.place(Placing { ..placing, down: value })}
    />
  </div>
}

view Slider(name: Str, percent: Percent, on.slide: Percent) {
  <label>
    <span>{name}</span>
    <input
      type="range"
      min="0"
      max="100"
      disabled={shower.is_under_way}
      value={percent}
      on.input={on.slide(value)}
    />
  </label>
}
