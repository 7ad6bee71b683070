import ./rules/design { Band }
import ./rules/dye { Dye }
import ./rules/egg { Egg }
import ./rules/tool { Tool }
import ./testing/samples { design_from }

test "a link gives back its egg, unless it's cut short" (
  bands: List<Band>,
  egg: Egg,
  tool: Tool,
  dye_order: List<Dye>,
  dabs: List<Dye>,
  wants_rinses: Bool,
) {
  design = Design { ..design_from(bands, egg, tool), dye_order, dabs, wants_rinses }
  fragment = fragment_for(design)
  expect design_in(fragment) == design
  expect design_in(fragment[..fragment.size - 4]) is none
}
