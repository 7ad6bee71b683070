// The row of small eggs under the large one, with one for each step.
import icons { Icon }
import ../instructions { instruction_for }
import ../state/player
import ../state/studio
import ./still { Still }

pub view Timeline() {
  count = studio.pattern.steps.size

  <div class="timeline">
    <div class="caption">
      <p role="status">
        if player.is_finished_egg {
          <strong>"The finished egg"</strong>
          <small>"Drag to turn it, or click a band to change it"</small>
        } else {
          <strong>{instruction_for(studio.pattern, player.step).title}</strong>
          <small>"Step {player.step + 1} of {count}"</small>
        }
      </p>
      <button
        class="primary"
        on.click={if player.play.running { player.pause() } else { player.play() }}
      >
        if player.play.running {
          <Icon name={icons.pause}/>"Pause"
        } else {
          <Icon name={icons.play}/>"Watch it made"
        }
      </button>
    </div>
    <div class="frames" role="group" aria-label="Steps" style.--count={count}>
      for step in 0..count { <Frame step={step}/> }
    </div>
  </div>
}

view Frame(step: Int) {
  if step > studio.pattern.last_step() { return }

  label = "Step {step + 1}: {instruction_for(studio.pattern, step).title}"

  <button
    class="plain"
    aria-label={label}
    data-tip={label}
    aria-pressed={player.step == step}
    on.click={player.show(step)}
  >
    <Still pattern={studio.pattern} step={step} height={50} label={label}/>
  </button>
}
