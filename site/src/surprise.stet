// Makes up an egg, from colors and bands that go together.
import random
import ./rules/design { Band, Design, Fill, Height, numbered }
import ./rules/dye { Dye }
import ./rules/egg { Egg }
import ./rules/layout { lay_out }
import ./rules/motif { Motif }
import ./rules/tool { Tool }
import ./starters { divided, ribbon }

// Each has a dark ground first, and then three colors that stand out on it.
const schemes: List<List<Dye>> = [
  [:black, :scarlet, :yellow, :orange],
  [:black, :scarlet, :yellow, :green],
  [:black, :sky, :pink, :yellow],
  [:wine, :orange, :yellow, :green],
  [:walnut, :orange, :yellow, :scarlet],
  [:blue, :sky, :yellow, :orange],
  [:violet, :pink, :yellow, :green],
  [:violet, :sky, :pink, :orange],
]

const crowns: List<Motif> = [:petal, :petal, :leaf, :teeth]
const borders: List<Motif> = [:wave, :teeth, :rope, :zigzag, :ripple, :dot]
const small_emblems: List<Motif> = [:spark, :clover, :ring, :star, :twig, :windmill]
const large_emblems: List<Motif> = [:rose, :star, :sun, :flower, :tulip, :sprig, :wheat, :horns]
const companions: List<Motif> = [:net, :sprig, :fir, :clover, :checker, :wheat]

data Dice { source: random.Rng, scheme: List<Dye> }

pub fn surprise(seed: u64, egg: Egg, tool: Tool) -> Design {
  var source = random.new(seed)
  scheme = schemes[source.below(schemes.size)]
  var dice = Dice { source, scheme }
  var bands: List<Band> = [ribbon(dice.height(12, 16), dice.dark_fill(crowns))]
  bands.push(ribbon(dice.height(4, 6), dice.any_fill(borders)))
  if dice.source.below(3) > 0 { bands.push(dice.shoulder()) }
  if dice.source.below(3) > 0 {
    bands.push(ribbon(dice.height(3, 6), dice.any_fill(borders)))
  }

  bands.push(dice.middle())
  within_reach(Design { egg, tool, bands: numbered(bands) })
}

fn Dice.shoulder(edit self) -> Band {
  height = @height(9, 12)
  first = @dark_fill(small_emblems)
  if @source.below(2) == 0 { return ribbon(height, first) }
  divided(height, :triangles, @dark_fill([:lattice]), @bright_fill([:dot]))
}

fn Dice.middle(edit self) -> Band {
  height = @height(24, 34)
  first = @dark_fill(large_emblems)
  match @source.below(3) {
    0 => ribbon(height, first)
    1 => divided(height, :panels, first, @any_fill(companions), repeats: 3)
    else => divided(height, :diamonds, first, @any_fill([:lattice, :spark, :clover]), repeats: 4)
  }
}

fn Dice.height(edit self, low: Height, high: Height) -> Height {
  low + @source.below(high - low + 1)
}

fn Dice.dark_fill(edit self, motifs: [Motif]) -> Fill {
  var brights: List<Dye> = copy @scheme[1..]
  @source.shuffle(edit brights)
  Fill {
    motif: motifs[@source.below(motifs.size)],
    ground: @scheme[0],
    main: brights[0],
    accent: brights[1],
  }
}

fn Dice.bright_fill(edit self, motifs: [Motif]) -> Fill {
  dark = @dark_fill(motifs)
  Fill { ..dark, ground: dark.main, main: dark.ground }
}

fn Dice.any_fill(edit self, motifs: [Motif]) -> Fill {
  if @source.below(2) == 0 { @dark_fill(motifs) } else { @bright_fill(motifs) }
}

// Chooses the simpler forms outright, so that no motif of a surprise is warned of. A new motif can
// change its band's count, and so its room, which is why this goes round again.
fn within_reach(take design: Design) -> Design {
  for ring in lay_out(design) {
    placed = ring.fields.first_where(it => it.fit.is_simplified()) else continue
    design.bands[ring.band.id].fill(placed.field.slot).motif = placed.fit.drawn
    return within_reach(design)
  }

  design
}
