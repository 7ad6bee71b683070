// The first tab, which has the eggs to start from, and the choice of shell and tool.
import icons { Icon }
import ../art/pattern { Pattern }
import ../rules/design { Design }
import ../rules/egg { Egg }
import ../rules/tool { Tool, to_millimeters }
import ../starters { Starter }
import ../state/studio
import ../surprise { surprise }
import ./dipped_instead { DippedInstead }
import ./still { Still }
import ./too_fine { TooFine }

live examples = Starter.all.map(starter => Frozen.of(Pattern(starter.design(), 640)))

// A new pattern leaves her egg, her tool and her choice of rinsing as they are.
fn made_hers(design: Design) -> Design {
  present = studio.design
  Design { ..design, egg: present.egg, tool: present.tool, wants_rinses: present.wants_rinses }
}

fn make_up_an_egg() {
  seed = u64(Random.below(1_000_000_000))
  studio.replace_design(made_hers(surprise(seed, studio.design.egg, studio.design.tool)))
}

pub view Start() {
  <section>
    <p class="muted">
      "Wax keeps whatever color is under it. So you draw in wax, dye the egg, and draw again. "
      "Design your egg here, and the page works out the order of the dyes, and what to wax before each."
    </p>
    <header>
      <h2>"Start from a pattern"</h2>
      <button on.click={make_up_an_egg()}><Icon name={icons.dices}/>"Surprise me"</button>
    </header>
    <div class="starters">
      for index, starter in Starter.all key starter {
        example = @examples[index]
        hers = made_hers(example.design)
        <button
          class="tile"
          aria-label="Start from {starter.title}"
          aria-pressed={studio.design == hers}
          on.click={studio.replace_design(hers)}
        >
          <Still pattern={example} step={example.last_step()} height={100} label={starter.title}/>
          {starter.title}
        </button>
      }
    </div>
  </section>
  <section>
    <h2>"Your egg"</h2>
    <div class="choices">
      for egg in Egg.all {
        <button
          class="tile"
          aria-label="{egg.title} egg"
          aria-pressed={studio.design.egg == egg}
          on.click={studio.replace_design(Design { ..studio.design, egg })}
        >
          <span class="shell-size" style.height="{egg.length * 0.42}px"></span>
          <span>{egg.title}<small>"{egg.length} mm"</small></span>
        </button>
      }
    </div>
  </section>
  <section>
    <h2>"Your wax tool"</h2>
    <div class="choices">
      for tool in Tool.all {
        width = to_millimeters(tool.line_width)
        <button
          class="tile"
          aria-label="{tool.title} tool"
          aria-pressed={studio.design.tool == tool}
          on.click={studio.replace_design(Design { ..studio.design, tool })}
        >
          <svg viewBox="0 0 6 8" aria-hidden="true">
            <path d="M4.5 1C-1 2 7 6 1.5 7" stroke-width={width}/>
          </svg>
          <span>{tool.title}<small>"{width} mm"</small></span>
        </button>
      }
    </div>
    <DippedInstead/>
    <TooFine/>
  </section>
}
