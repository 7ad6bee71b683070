import ../rules/design { Band, Fill }
import ../rules/egg { Egg }
import ../rules/order { order_for }
import ../rules/shell { Spot, spot_after }
import ../rules/tool { Tool }
import ../testing/samples { band_of, belted, design_from, design_of, fill_of }

test "an egg that's one plain band is one region" {
  pattern = Pattern(design_of([band_of(10, :plain)]), 200)
  expect pattern.regions.map(it => it.place) == [:part(0, :first, :ground)]
  expect pattern.steps == [:pencil, :dip(:black), :wax([0]), :melt]
}

test "a color that's lost with a motif's detail gets no bath" {
  design = belted(band_of(4, :star))
  expect Pattern(design, 600).dyes() == [:yellow, :scarlet, :black]
  expect Pattern(Design { ..design, tool: :medium }, 600).dyes() == [:scarlet, :black]
}

// A hen's egg has 7,179 square millimeters of shell.
test "a line 1 mm wide and 135 mm long covers a fiftieth of the shell" {
  design = Design { ..design_of([band_of(5, :plain), band_of(5, :plain)]), tool: :heavy }
  expect Pattern(design, 800).regions[0].share.is_near(135.3 / 7_179.0, 0.0005)
}

test "every point of any egg is waxed once, and ends with its color" (
  bands: List<Band>,
  egg: Egg,
  tool: Tool,
) {
  pattern = Pattern(design_from(bands, egg, tool), 120)
  for row in 0..120 {
    code = pattern.surface.code_at(u16(row), u16.wrap(row * 7_919))
    region = pattern.regions.find_where(it => it.code == code) else panic("a point has no region")
    expect pattern.steps.count(step => step.waxes(region)) == 1
    expect spot_after(pattern.steps, region) == Spot { color: pattern.regions[region].color }
  }
}

test "only a bath that can't cover the one before is marked as needing a wash" {
  design = Design { ..belted(band_of(8, :ring)), dye_order: [:scarlet, :yellow, :black] }
  pattern = Pattern(design, 400)
  expect pattern.dyes().map(dye => (dye, pattern.is_washed_before(dye)))
    == [(:scarlet, false), (:yellow, true), (:black, false)]
}

// Each ground shows, and the other colors of a plain fill don't.
fn striped(grounds: [Dye], line: Dye, dye_order: List<Dye>) -> Pattern {
  bands =
    grounds.map(ground => Band { ..band_of(4, :plain), first: Fill { ..fill_of(:plain), ground } })
  Pattern(Design { ..design_from(bands, :quail, :heavy), line, dye_order }, 120)
}

// Her order may name a dye twice, name one that doesn't show, or leave out one that does.
test "whatever her order, a swap moves no bath, and a new dye has the old one's place" (
  grounds: List<Dye>,
  line: Dye,
  dye_order: List<Dye>,
) {
  set_time_limit(2m)
  pattern = striped(grounds, line, dye_order)
  before = pattern.dyes()
  for bath in before {
    for other in Dye.all.filter(it => it != :white) {
      after = Pattern(pattern.swapping(bath, other), 120).dyes()
      replaced = before.map(dye => if dye == bath { other } else { dye })
      if before.has(other) {
        expect after == before
      } else if dye_order.is_empty() {
        expect after == order_for(replaced, [], [])
      } else {
        expect after == replaced
      }
    }
  }
}

test "a swap with white, or with another bath, leaves her order as it was" {
  pattern = striped([:black, :yellow, :green], :white, [:black, :blue, :yellow])
  expect pattern.swapping(:black, each(Dye.white, Dye.green)).dye_order == [:black, :blue, :yellow]
}

test "the switch changes no egg's regions, order or dabs, and no step but a wash" (
  bands: List<Band>,
  dye_order: List<Dye>,
  dabs: List<Dye>,
) {
  design = Design { ..design_from(bands, :hen, :fine), dye_order, dabs }
  (off, on) = (Pattern(design, 120), Pattern(Design { ..design, wants_rinses: true }, 120))
  expect on.regions == off.regions and on.dabs == off.dabs and on.offer() == off.offer()
  expect on.steps.map(step => if step == :rinse { Step.wash } else { step }) == off.steps
}
