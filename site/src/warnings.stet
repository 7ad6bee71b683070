// What she's told is too fine for her tool.
import ./art/ground { has_room_for_tip }
import ./art/pattern { Pattern }
import ./rules/design { Part, Slot }
import ./rules/layout { Ring }
import ./rules/motif { Fit }
import ./wording { fields_named }

// A sentence for each such thing in the ring that's this many down from the tip.
pub fn warnings_for(pattern: Pattern, index: Int) -> List<Text> {
  simplifications(index + 1, pattern.rings[index])
    + Slot.all.filter_map(slot => fill_warning(pattern, index, slot))
}

// A sentence for each motif that's too fine in a ring. Of two fields that lose the same detail, the
// one with less room speaks for both.
fn simplifications(number: Int, ring: Ring) -> List<Text> {
  var told = List<Fit>()
  for fit in ring.fields.map(placed => placed.fit).sorted_by(it => it.room.for_form(it.chosen)) {
    is_told = told.any(it => it.chosen == fit.chosen and it.drawn == fit.drawn)
    if fit.is_simplified() and not is_told { told.push(fit) }
  }

  told.map(fit => {
    // They're rounded away from each other, so that they never look equal.
    needs = tenths((Int(fit.chosen.needs) * fit.tool.line_width).ceil_div(100))
    has = tenths(fit.room.for_form(fit.chosen) / 100)
    outcome = if fit.drawn == :plain { "it's left out" } else { "it becomes {fit.drawn.title}" }
    "Band {number}: {fit.chosen.title} needs {needs} mm and has {has}, so {outcome}."
  })
}

fn tenths(count: Int) -> Text { "{count / 10}.{count % 10}" }

// What shows is read from the regions, since those are what the guide has her wax.
fn fill_warning(pattern: Pattern, index: Int, slot: Slot) -> Text? {
  ring = pattern.rings[index]
  fields = ring.fields.filter(placed => placed.field.slot == slot)
  if fields.is_empty() { return none }

  name = fields_named(ring.band, slot).lower_ascii()
  shown = Part.all.filter(part => pattern.regions.any(it => it.place == :part(index, slot, part)))
  if shown.is_empty() {
    return "Band {index + 1}: the dividing lines fill the {name}."
  }

  if not shown.has(:ground) { return none }
  if fields.any(placed => has_room_for_tip(pattern.rings, index, placed)) { return none }
  "Band {index + 1}: the ground in the {name} is narrower than your tool."
}
