// Small designs for the tests to start from.
import ./design { Band, Design, Fill, Height, most_bands, numbered }
import ./egg { Egg }
import ./motif { Motif }
import ./tool { Tool }

pub fn fill_of(motif: Motif) -> Fill {
  Fill { motif, ground: :black, main: :scarlet, accent: :yellow }
}

pub fn band_of(height: Height, motif: Motif) -> Band {
  Band { height, first: fill_of(motif), second: fill_of(:plain) }
}

pub fn design_of(bands: List<Band>) -> Design {
  Design { bands: numbered(bands), is_mirrored: false }
}

// A generated Design rarely has distinct ids, so tests generate bands and stack them with this.
pub fn design_from(bands: [Band], egg: Egg, tool: Tool) -> Design {
  stacked = if bands.is_empty() {
    List.filled(1, band_of(8, :star))
  } else {
    bands[..min(bands.size, most_bands)]
  }

  Design { ..design_of(stacked), egg, tool }
}
