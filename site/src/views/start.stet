// The first tab, which has the eggs to start from, and the choice of shell and tool.
import ../art/pattern { Pattern }
import ../rules/design { Design }
import ../rules/egg { Egg }
import ../rules/tool { Tool, to_millimeters }
import ../starters { Starter }
import ../state/studio
import ./still { Still }
import ./too_fine { TooFine }

live examples = Starter.all.map(starter => Frozen.of(Pattern(starter.design(), 640)))

pub view Start() {
  <section>
    <h2>"Start from a pattern"</h2>
    <div class="starters">
      for index, starter in Starter.all key starter {
        example = @examples[index]
        <button
          class="tile"
          aria-label="Start from {starter.title}"
          aria-pressed={studio.design == example.design}
          on.click={studio.replace_design(example.design)}
        >
          <Still pattern={example} step={example.last_step()} height={100} label={starter.title}/>
          {starter.title}
        </button>
      }
    </div>
  </section>
  <section>
    <h2>"Your egg"</h2>
    <div class="choices">
      for egg in Egg.all {
        <button
          class="tile"
          aria-label="{egg.title} egg"
          aria-pressed={studio.design.egg == egg}
          on.click={studio.replace_design(Design { ..studio.design, egg })}
        >
          <span class="shell-size" style.height="{egg.length * 0.42}px"></span>
          <span>{egg.title}<small>"{egg.length} mm"</small></span>
        </button>
      }
    </div>
  </section>
  <section>
    <h2>"Your wax tool"</h2>
    <div class="choices">
      for tool in Tool.all {
        width = to_millimeters(tool.line_width)
        <button
          class="tile"
          aria-label="{tool.title} tool"
          aria-pressed={studio.design.tool == tool}
          on.click={studio.replace_design(Design { ..studio.design, tool })}
        >
          <svg viewBox="0 0 6 8" aria-hidden="true">
            <path d="M4.5 1C-1 2 7 6 1.5 7" stroke-width={width}/>
          </svg>
          <span>{tool.title}<small>"{width} mm"</small></span>
        </button>
      }
    </div>
    <TooFine/>
  </section>
}
