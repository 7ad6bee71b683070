// What she's told is too fine for her tool.
import ./art/ground { has_room_for_tip }
import ./art/pattern { Pattern }
import ./rules/design { Part, Slot }
import ./wording { fields_named, simplifications }

// A sentence for each such thing in the ring that's this many down from the tip.
pub fn warnings_for(pattern: Pattern, index: Int) -> List<Text> {
  simplifications(index + 1, pattern.rings[index])
    + Slot.all.filter_map(slot => fill_warning(pattern, index, slot))
}

// What shows is read from the regions, since those are what the guide has her wax.
fn fill_warning(pattern: Pattern, index: Int, slot: Slot) -> Text? {
  ring = pattern.rings[index]
  fields = ring.fields.filter(placed => placed.field.slot == slot)
  if fields.is_empty() { return none }

  name = fields_named(ring.band, slot).lower_ascii()
  shown = Part.all.filter(part => pattern.regions.any(it => it.place == :part(index, slot, part)))
  if shown.is_empty() {
    return "Band {index + 1}: the dividing lines fill the {name}."
  }

  if not shown.has(:ground) { return none }
  if fields.any(placed => has_room_for_tip(pattern.rings, index, placed)) { return none }
  "Band {index + 1}: the ground in the {name} is narrower than your tool."
}
