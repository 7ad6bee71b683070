// Small designs for the tests to start from.
import ./design { Band, Design, Fill, Height, numbered }
import ./motif { Motif }

pub fn fill_of(motif: Motif) -> Fill {
  Fill { motif, ground: :black, main: :scarlet, accent: :yellow }
}

pub fn band_of(height: Height, motif: Motif) -> Band {
  Band { height, first: fill_of(motif), second: fill_of(:plain) }
}

pub fn design_of(bands: List<Band>) -> Design {
  Design { bands: numbered(bands), is_mirrored: false }
}
