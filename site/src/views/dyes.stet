// The dyes that the egg needs, to put in order, to dip or dab, or to swap for other colors.
import icons { Icon }
import extra/sortable { Sortable }
import widgets/menus
import ../alternatives {
  cleanings_in_pages_order, cleanings_with_dabs, dabs_to_offer, design_after_swap,
}
import ../dye_notes { offer_note, order_note }
import ../rules/dabs { most_dab_percent }
import ../rules/design { Design }
import ../rules/dye { Dye }
import ../rules/plan { cleaning_before }
import ../state/studio
import ../wording { listed, percent }
import ./dipped_instead { DippedInstead }
import ./pickers { Blot, DyePicker }

live dyes = studio.pattern.dyes()

fn move_dye(move: sortable.Move<Dye>) {
  var order = copy @dyes
  move.apply(edit order, dye => dye)
  studio.replace_design(Design { ..studio.design, dye_order: order })
}

fn swap_id(dye: Dye) -> HtmlName { "swap-{dye.name}" }

// The focus goes to the new dye's row. White has none, so then it stays where it was, unless that
// row has gone.
fn swap(dye: Dye, other: Dye) {
  studio.replace_design(design_after_swap(studio.pattern, dye, other))
  Window.focus([other, dye].first_where(it => @dyes.has(it)).map(swap_id) else "dye-order")
}

fn set_dabbing(chosen: [Dye], is_dab: Bool) {
  studio.replace_design(studio.design.with_dabbing(chosen, is_dab))
}

// These two buttons go once they're pressed, so the focus moves to the heading.
fn take_offer(offered: [Dye]) {
  set_dabbing(offered, true)
  Window.focus("dye-order")
}

fn hand_back_order() {
  studio.replace_design(Design { ..studio.design, dye_order: [] })
  Window.focus("dye-order")
}

pub view Dyes() {
  <section>
    <h2 id="dye-order" tabindex="-1">"Order of the dyes"</h2>
    if @dyes.is_empty() {
      <p class="muted">
        "This egg is all white, so it needs no dye. Give it some color under Bands."
      </p>
    } else {
      <p class="muted">
        "Dyes are see-through, so each covers only some colors. Drag them into the order you like. "
        "A dye that's {most_dab_percent}% of the egg or less, and isn't the lines' color, can be dabbed on with a swab."
      </p>
      <Sortable
        class="dye-list"
        items={@dyes}
        id={dye => dye}
        name={dye => dye.title}
        label="Order of the dyes"
        on.move={move_dye(value)}
      >
        view row(dye) { <DyeRow dye={dye}/> }
      </Sortable>
    }
    <RinseSwitch/>
    <OrderNote/>
    <Offer/>
    <DippedInstead/>
  </section>
  <section>
    <h2>"Lines"</h2>
    <p class="muted">
      "These divide the egg and outline its motifs. By tradition they stay white."
    </p>
    <DyePicker
      label="Lines"
      chosen={studio.design.line}
      on.pick={studio.replace_design(Design { ..studio.design, line: value })}
    />
  </section>
}

view RinseSwitch() {
  <div class="rinsing">
    <label class="check">
      <input
        type="checkbox"
        role="switch"
        aria-describedby="rinse-hint"
        checked={studio.design.wants_rinses}
        on.change={studio.replace_design(Design { ..studio.design, wants_rinses: checked })}
      />
      "Rinse in orange"
    </label>
    <small id="rinse-hint" class="muted">
      "Takes off green or sky blue without soap, wherever the dyes that follow can cover orange."
    </small>
  </div>
}

view OrderNote() {
  live pages = cleanings_in_pages_order(studio.pattern)

  hers = studio.pattern.cleanings()

  if hers.total() == 0 { return }

  <aside class="note order-note">
    <span>{order_note(hers, @pages)}</span>
    if @pages.are_fewer_than(hers) {
      <button class="small" on.click={hand_back_order()}>"Let the page choose the order"</button>
    }
  </aside>
}

view Offer() {
  live offered = dabs_to_offer(studio.pattern)
  live after = cleanings_with_dabs(studio.pattern, @offered)

  if @offered.is_empty() { return }

  <aside class="note offer">
    <span>{offer_note(studio.pattern, @offered, @after)}</span>
    <button class="small" on.click={take_offer(@offered)}>
      "Dab on {listed(@offered.map(dye => Text(dye.title)))}"
    </button>
  </aside>
}

view DyeRow(dye: Dye) {
  <div class="dye-row">
    <Blot rgb={dye.rgb}/>
    <span class="name">
      <strong>{dye.title}</strong>" "
      <small>"{percent(studio.pattern.share_of(dye))} of the egg"</small>
    </span>
    if cleaning_before(studio.pattern.steps, dye) is some(cleaning) {
      <span class="badge warning"><Icon name={icons.droplets}/>"{cleaning.title} first"</span>
    }
    <DipOrDab dye={dye}/>
    <SwapMenu dye={dye}/>
  </div>
}

// This shows what's really done. If she wanted a dab that the egg doesn't allow, Dip forgets that.
view DipOrDab(dye: Dye) {
  is_dab = studio.pattern.dabs.has(dye)

  <div
    class="segmented"
    role="group"
    aria-label="Dip or dab {dye.title}"
    on.pointerdown={event.stop_propagation()}
  >
    <button
      aria-label="Dip {dye.title}"
      aria-pressed={not is_dab}
      on.click={set_dabbing([dye], false)}
    >
      "Dip"
    </button>
    <button
      aria-label="Dab {dye.title}"
      aria-pressed={is_dab}
      disabled={studio.pattern.obstacle_to_dab(dye) is not none}
      on.click={set_dabbing([dye], true)}
    >
      "Dab"
    </button>
  </div>
}

// A press in the menu would otherwise start to drag the row that it's in.
view SwapMenu(dye: Dye) {
  <div on.pointerdown={event.stop_propagation()}>
    <menus.Menu id={swap_id(dye)} aria-label="Swap {dye.title}" popup_label="Swap {dye.title} for">
      view label() { "Swap" <Icon name={icons.chevron_down}/> }
      for other in Dye.all.filter(it => it != dye) {
        <menus.MenuItem on.click={swap(dye, other)}>
          <Blot rgb={other.rgb}/>{other.title}
        </menus.MenuItem>
      }
    </menus.Menu>
  </div>
}
