// The owner's table, read down its other column.
table dyes_over(under: Dye) -> List<Dye> {
  :white   => Dye.all
  :yellow  => [:orange, :green, :scarlet, :wine, :walnut, :black]
  :sky     => [:green, :blue, :violet, :walnut, :black]
  :orange  => [:scarlet, :wine, :walnut, :black]
  :pink    => [:scarlet, :violet, :wine, :walnut, :black]
  :scarlet => [:wine, :walnut, :black]
  :blue    => [:violet, :walnut, :black]
  :walnut  => [:black]
  :black   => []
  else     => [:walnut, :black]
}

test "each color is covered by just the dyes that the table gives" {
  for under in Dye.all {
    expect Dye.all.filter(dye => covers(dye, under)) == dyes_over(under)
  }
}

test "only a bath of orange covers more than that, by stripping sky blue or green" (is_dab: Bool) {
  for dye in Dye.all {
    more = Dye.all.filter(under => Dyeing { dye, is_dab }.can_go_on(under) != covers(dye, under))
    expect more == if dye == :orange and not is_dab { [:sky, :green] } else { [] }
  }
}
