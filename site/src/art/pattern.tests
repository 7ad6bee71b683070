import ../rules/design { Band }
import ../rules/egg { Egg }
import ../rules/plan { cleaning_before }
import ../rules/shell { Spot, spot_after }
import ../rules/tool { Tool }
import ../testing/samples { band_of, belted, design_from, design_of }

test "an egg that's one plain band is one region" {
  pattern = Pattern(design_of([band_of(10, :plain)]), 200)
  expect pattern.regions.map(it => it.place) == [:part(0, :first, :ground)]
  expect pattern.steps == [:pencil, :dip(:black), :wax([0]), :melt]
}

test "a color that's lost with a motif's detail needs no dye" {
  design = belted(band_of(4, :star))
  expect Pattern(design, 600).dyes() == [:yellow, :scarlet, :black]
  expect Pattern(Design { ..design, tool: :medium }, 600).dyes() == [:scarlet, :black]
}

// A hen's egg has 7,179 square millimeters of shell.
test "a line 1 mm wide and 135 mm long covers a fiftieth of the shell" {
  design = Design { ..design_of([band_of(5, :plain), band_of(5, :plain)]), tool: :heavy }
  expect Pattern(design, 800).regions[0].share.is_near(135.3 / 7_179.0, 0.0005)
}

test "every point of any egg is waxed once, and ends with its color" (
  bands: List<Band>,
  egg: Egg,
  tool: Tool,
) {
  pattern = Pattern(design_from(bands, egg, tool), 120)
  for row in 0..120 {
    code = pattern.surface.code_at(u16(row), u16.wrap(row * 7_919))
    region = pattern.regions.find_where(it => it.code == code) else panic("a point has no region")
    expect pattern.steps.count(step => step.waxes(region)) == 1
    expect spot_after(pattern.steps, region) == Spot { color: pattern.regions[region].color }
  }
}

test "only a dye that can't cover the one before is marked as needing a wash" {
  design = Design { ..belted(band_of(8, :ring)), dye_order: [:scarlet, :yellow, :black] }
  pattern = Pattern(design, 400)
  expect pattern.dyes().map(dye => (dye, cleaning_before(pattern.steps, dye)))
    == [(:scarlet, none), (:yellow, some(:wash)), (:black, none)]
}
