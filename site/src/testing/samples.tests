// The bands and eggs that more than one file of tests starts from.
import ../rules/design { Band, Design, Fill, Height, most_bands, numbered }
import ../rules/dye { Dye }
import ../rules/egg { Egg }
import ../rules/motif { Motif }
import ../rules/tool { Tool }
import ../starters { Starter, divided, fill, ribbon }

pub fn fill_of(motif: Motif) -> Fill {
  Fill { motif, ground: :black, main: :scarlet, accent: :yellow }
}

pub fn band_of(height: Height, motif: Motif) -> Band {
  Band { height, first: fill_of(motif), second: fill_of(:plain) }
}

pub fn design_of(bands: List<Band>) -> Design {
  Design { bands: numbered(bands), is_mirrored: false }
}

// A generated Design rarely has distinct ids, so tests generate bands and stack them with this.
pub fn design_from(bands: [Band], egg: Egg, tool: Tool) -> Design {
  stacked = if bands.is_empty() {
    List.filled(1, band_of(8, :star))
  } else {
    bands[..min(bands.size, most_bands)]
  }

  Design { ..design_of(stacked), egg, tool }
}

// The belt goes round the middle, between two plain black caps.
pub fn belted(belt: Band, cap_height: Height = 18, tool: Tool = :fine) -> Design {
  cap = band_of(cap_height, :plain)
  Design { ..design_of([cap, belt, cap]), tool }
}

pub fn plain_ribbon(height: Height, dye: Dye) -> Band {
  ribbon(height, fill(:plain, dye, dye, dye))
}

// From the tip down, and all of one height.
pub fn ribbons_of(dyes: [Dye]) -> Design { design_of(dyes.map(dye => plain_ribbon(4, dye))) }

// Each color has half of the egg, but for four white lines that take 2% of it.
pub fn two_toned(front: Dye, sides: Dye) -> Design {
  (first, second) = (fill(:plain, front, :pink, :pink), fill(:plain, sides, :pink, :pink))
  design_of([divided(10, :panels, first, second, repeats: 2)])
}

// The front is yellow and the sides are blue, under a green cap.
pub fn quartered() -> Design {
  design_of([
    ribbon(4, fill(:plain, :green, :white, :white)),
    divided(
      20,
      :panels,
      fill(:plain, :yellow, :white, :white),
      fill(:plain, :blue, :white, :white),
      repeats: 2,
    ),
  ])
}

// The middle band is half of the 79.3 mm from the tip to the base.
pub fn blue_middle() -> Design {
  cap = ribbon(10, fill(:plain, :green, :black, :black))
  Design { bands: numbered([cap, ribbon(20, fill(:plain, :blue, :pink, :yellow))]) }
}

// It has a plain ribbon in each dye, all of one height.
pub fn rainbow() -> Design { ribbons_of(Dye.all[1..]) }

// It has 35 steps, and an offer of ten dabs.
pub fn longest() -> Design { Design { ..rainbow(), dye_order: Dye.all[1..].reversed() } }

// Rose star, with green in place of its orange.
pub fn green_rose() -> Design {
  var design = Starter.rose.design()
  design.swap_dyes(:orange, :green)
  design
}

pub fn dabbed_rose() -> Design { Design { ..green_rose(), dabs: [:green] } }
