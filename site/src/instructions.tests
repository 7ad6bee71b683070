import ./rules/design { Band, Design, numbered }
import ./rules/egg { Egg }
import ./rules/samples { design_from }
import ./rules/tool { Tool }
import ./starters { divided, fill, ribbon }

fn guide_to(design: Design) -> List<List<Text>> {
  pattern = Pattern(design, 400)
  List.filled_by(pattern.steps.size, step => {
    words = instruction_for(pattern, step)
    [words.title] + words.items
  })
}

test "the guide names everything once, under the color that it keeps" {
  cap = ribbon(10, fill(:petal, :black, :scarlet, :yellow), repeats: 6)
  belt = divided(
    20,
    :panels,
    fill(:ring, :black, :yellow, :scarlet),
    fill(:net, :scarlet, :white, :pink),
    repeats: 3,
  )
  expect guide_to(Design { bands: numbered([cap, belt]) }) == [
    [
      "Pencil the guidelines",
      "Circle the egg at 19.8 and 59.4 mm",
      "Bands 1 and 3: 6 equal parts",
      "Band 2: 6 panels",
    ],
    [
      "Wax what stays white",
      "All the dividing lines",
      "The outlines of the motifs",
      "Band 2: the net",
    ],
    ["Dip in yellow"],
    ["Wax what stays yellow", "Bands 1 and 3: the petals' hearts", "Band 2: the rings"],
    ["Dip in scarlet"],
    [
      "Wax what stays scarlet",
      "Bands 1 and 3: the petals",
      "Band 2: the rings' centers; the ground in the second panels",
    ],
    ["Dip in black"],
    ["Wax what stays black", "Bands 1 and 3: the ground", "Band 2: the ground in the first panels"],
    ["Melt off the wax"],
  ]
}

test "one motif in two colors is told apart by its fields" {
  band = divided(
    20,
    :triangles,
    fill(:dot, :white, :yellow, :pink),
    fill(:dot, :white, :blue, :pink),
    repeats: 4,
  )
  guide = guide_to(Design { bands: [band] })
  expect guide[0] == ["Pencil the guidelines", "Band 1: 4 triangles up and 4 down"]
  expect guide[1] == ["Wax what stays white", "All the dividing lines", "Band 1: the ground"]
  expect guide[3] == ["Wax what stays yellow", "Band 1: the dots in the up triangles"]
}

test "a part has a name just if its motif has that part" {
  for motif in Motif.all {
    for part in Part.all {
      expect has_part(motif, part) == not part_name(motif, part).is_empty()
    }
  }
}

test "every band with something to wax is named in that step" (
  bands: List<Band>,
  egg: Egg,
  tool: Tool,
) {
  pattern = Pattern(design_from(bands, egg, tool), 60)
  for step, kind in pattern.steps {
    :wax(regions) = kind else continue
    items = instruction_for(pattern, step).items
    named = items.flat_map(
      item => item.cut(':').0.replace(",", "").words().list().filter_map(word => word.to_int())
    )
    for number in 1..=pattern.rings.size {
      is_waxed = regions.any(
        region => pattern.regions[region].place is :part(ring, _, _) and ring == number - 1
      )
      expect named.has(number) == is_waxed
    }
  }
}
