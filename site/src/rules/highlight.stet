// Which band is highlighted, as the egg changes under it.
import ./design { Band, BandId, Design }

// `is_hers` is false if the page chose the band. `among` is the list that it was last seen in.
pub data Highlight { id: BandId, is_hers: Bool, among: List<Band> }

// The last in the list, which goes round the middle of a mirrored egg.
pub fn last_band_of(design: Design) -> Highlight {
  Highlight { id: design.bands[design.bands.size - 1].id, is_hers: false, among: design.bands }
}

// The highlight once the egg has become `design`. Every egg numbers its bands from 0, so an id
// alone doesn't say that a band is still there. But a change to one egg either keeps the list's
// order, or leaves some band as it was.
pub fn Highlight.following(self, design: Design) -> Highlight {
  spec is_listed = design.bands.any(band => band.id == @id)
  claim design.bands.any(band => band.id == result.id) and result.among == design.bands

  // The highlight stays when bands are moved, added or removed, and when any are edited.
  claim if is_listed and any band in @among { design.bands.has(band) } { result.id == @id }
  claim if is_listed and ids_of(design.bands) == ids_of(@among) { result.id == @id }
  claim if is_listed and @is_hers { result.id == @id and result.is_hers }

  is_same_egg = ids_of(design.bands) == ids_of(@among) or @among.any(band => design.bands.has(band))
  if ids_of(design.bands).has(@id) and (@is_hers or is_same_egg) {
    Highlight { ..self, among: design.bands }
  } else {
    last_band_of(design)
  }
}

fn ids_of(bands: [Band]) -> List<BandId> { bands.map(band => band.id) }

// Neither an edit of any band nor the Mirror switch takes the highlight from a band that's still in
// the list.
pub proof fn highlight_stays(
  highlight: Highlight,
  design: Design,
  edited: Band,
  is_mirrored: Bool,
) {
  require highlight.among == design.bands and design.bands.any(band => band.id == highlight.id)
  claim highlight.following(design.with_band(edited)).id == highlight.id
  claim if design.with_mirroring(is_mirrored) returns next {
    if next.bands.any(band => band.id == highlight.id) {
      highlight.following(next).id == highlight.id
    }
  }
}
