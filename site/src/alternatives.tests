import ./rules/design { Band, Fill }
import ./rules/order { order_for }
import ./rules/shell { Step }
import ./testing/samples { band_of, design_from, fill_of }

// Each ground shows, and the other colors of a plain fill don't.
fn striped(grounds: [Dye], line: Dye, dye_order: List<Dye>) -> Pattern {
  bands =
    grounds.map(ground => Band { ..band_of(4, :plain), first: Fill { ..fill_of(:plain), ground } })
  Pattern(Design { ..design_from(bands, :quail, :heavy), line, dye_order }, 120)
}

// Her order may name a dye twice, name one that doesn't show, or leave out one that does.
test "whatever her order, a swap moves no other dye, and a new one has the old one's place" (
  grounds: List<Dye>,
  line: Dye,
  dye_order: List<Dye>,
) {
  set_time_limit(2m)
  pattern = striped(grounds, line, dye_order)
  before = pattern.dyes()
  for dye in before {
    for other in Dye.all.filter(it => it != :white) {
      after = Pattern(design_after_swap(pattern, dye, other), 120).dyes()
      replaced = before.map(it => if it == dye { other } else { it })
      if before.has(other) {
        expect after == before
      } else if dye_order.is_empty() {
        expect after == order_for(replaced, [], [])
      } else {
        expect after == replaced
      }
    }
  }
}

test "a swap with white, or with another of the egg's dyes, leaves her order as it was" {
  pattern = striped([:black, :yellow, :green], :white, [:black, :blue, :yellow])
  expect design_after_swap(pattern, :black, each(Dye.white, Dye.green)).dye_order
    == [:black, :blue, :yellow]
}

test "the switch changes no egg's regions, order or dabs, and no step but a wash" (
  bands: List<Band>,
  dye_order: List<Dye>,
  dabs: List<Dye>,
) {
  design = Design { ..design_from(bands, :hen, :fine), dye_order, dabs }
  (off, on) = (Pattern(design, 120), Pattern(Design { ..design, wants_rinses: true }, 120))
  expect on.regions == off.regions
    and on.dabs == off.dabs
    and dabs_to_offer(on) == dabs_to_offer(off)
  expect on.steps.map(step => if step == :rinse { Step.wash } else { step }) == off.steps
}
