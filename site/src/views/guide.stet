// The picture guide, with a card for each step.
import icons { Icon }
import ../art/palette { new_wax, under_wax }
import ../art/viewpoints { viewpoints_for }
import ../instructions { dyeings_named, instruction_for }
import ../rules/shell { bare_after }
import ../rules/tool { to_millimeters }
import ../state/player
import ../state/studio
import ./dipped_instead { DippedInstead }
import ./pickers { Blot }
import ./still { Still }
import ./too_fine { TooFine }

pub view Guide() {
  design = studio.design

  <section>
    <header>
      <hgroup>
        <h2>"How to make this egg"</h2>
        <p class="needs">
          "{design.egg.title} egg · {design.tool.title} tool, {to_millimeters(design.tool.line_width)} mm · "
          {dyeings_named(studio.pattern)}
        </p>
      </hgroup>
      <button class="screen-only" on.click={Window.print()}>
        <Icon name={icons.printer}/>"Print"
      </button>
    </header>
    <p class="muted">
      "The egg is shown from the front and the side. The round pictures are its tip and its blunt end."
    </p>
    <DippedInstead/>
    <TooFine/>
    <ol class="steps">
      for step in 0..studio.pattern.steps.size { <Card step={step}/> }
    </ol>
  </section>
}

view Card(step: Int) {
  kind = studio.pattern.steps.get(step) else return
  words = instruction_for(studio.pattern, step)

  <li class="step" class.current={player.step == step and not player.is_finished_egg}>
    <button
      class="pictures plain"
      aria-label="Show step {step + 1} on the large egg"
      on.click={player.show(step)}
    >
      for from in viewpoints_for(studio.pattern.rings, kind) key from.name {
        <Still
          pattern={studio.pattern}
          step={step}
          height={130}
          tilt={from.tilt}
          turns={from.turns}
          label="Step {step + 1}, from the {from.name}"
        />
      }
    </button>
    <div class="words">
      <h3><span class="count">"{step + 1}"</span>" {words.title}"</h3>
      if not words.advice.is_empty() { <p>{words.advice}</p> }
      <ul>
        for item in words.items { <li>{item}</li> }
      </ul>
      if kind is :wax(_) {
        <p class="key">
          <Blot rgb={new_wax(bare_after(studio.pattern.steps[..step]))}/>"Wax now"
          if studio.pattern.steps[..step].any(earlier => earlier is :wax(_)) {
            <Blot rgb={under_wax(:white)}/>"Already waxed"
          }
        </p>
      }
    </div>
  </li>
}
