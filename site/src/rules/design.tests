import ../testing/samples { band_of, design_of }

fn mirrored() -> Design {
  Design { bands: numbered([band_of(10, :petal), band_of(4, :wave), band_of(20, :star)]) }
}

fn looks(design: Design) -> List<Band> { design.bands_on_egg().map(band => Band { ..band, id: 0 }) }

test "a mirrored egg has its upper bands again below the middle one, upside down" {
  bands = mirrored().bands_on_egg()
  expect bands.map(band => band.first.motif) == [:petal, :wave, :star, :wave, :petal]
  expect bands.map(band => band.is_flipped) == [false, false, false, true, true]
}

test "an egg looks the same when it stops being mirrored, and can go back" {
  apart = mirrored().with_mirroring(false)
  expect apart.bands.size == 5 and looks(apart) == looks(mirrored())
  expect apart.with_mirroring(true) == mirrored()
}

type Edit = add(u8) | remove(BandId) | mirror(Bool)

test "no run of edits leaves too few bands, too many or two with one id" (edits: List<Edit>) {
  var design = mirrored()
  for change in edits {
    match change {
      :add(at) => _ = design.add_band(Int(at) % design.bands.size, band_of(5, :dot))
      :remove(id) => design.remove_band(id)
      :mirror(is_on) => design = design.with_mirroring(is_on)
    }

    expect 1 <= design.bands_on_egg().size <= 13
    expect Set.of(design.bands.map(band => band.id)).size == design.bands.size
  }
}

test "the fourteenth band is refused" (is_mirrored: Bool) {
  var design = mirrored().with_mirroring(is_mirrored)
  while design.add_band(0, band_of(5, :dot)) is not none {}
  expect design.bands_on_egg().size == 13
  expect design.with_mirroring(not is_mirrored).bands_on_egg().size == 13
}

test "swapping two dyes changes both, in the lines too" {
  var design = design_of([band_of(10, :star)])
  design.swap_dyes(:black, :white)
  design.swap_dyes(:scarlet, :yellow)
  expect design.line == :black
  expect design.bands[0].first
    == Fill { motif: :star, ground: :white, main: :yellow, accent: :scarlet }
}

test "a swap trades two dyes' choices, and white counts as a dip" {
  for (a, b, dabs) in [
    (Dye.green, Dye.blue, "yellow blue"),
    (:blue, :green, "yellow blue"),
    (:green, :yellow, "yellow green"),
    (:green, :white, "yellow"),
    (:blue, :white, "yellow green"),
  ] {
    var design = Design { ..mirrored(), dabs: [:green, :white, :yellow] }
    design.swap_dyes(a, b)
    expect design.dabs.map(dye => Text(dye.name)).join(" ") == dabs
  }
}

test "a dye that's switched to a dab and back leaves the design as it was" {
  design = mirrored().with_dabbing([:green, :yellow], true)
  expect design.with_dabbing([:yellow], false).dabs == [:green]
  expect design.with_dabbing([:yellow], false).with_dabbing([:yellow], true) == design
}

test "a design reads back, and one that breaks a limit doesn't" {
  text = json.encode(mirrored())
  expect json.try_decode<Design>(text) == mirrored()
  expect json.try_decode<Design>(text.replace(`"id":1`, `"id":2`)) is none
  expect json.try_decode<Design>(text.replace(`"height":4`, `"height":4,"repeats":7.5`)) is none
  expect json.try_decode<Design>(`{"bands":[]}`) is none
}
