test "a rose star loses its detail a step at a time as its room shrinks" {
  rooms: List<Microns> = [24_000, 23_999, 12_000, 11_999, 6_999, 4_999, 2_999, 0]
  drawn = rooms.map(room => fit(:rose, Room.even(room), :heavy).drawn)
  expect drawn == [:rose, :star, :star, :spark, :cross, :dot, :plain, :plain]
}

test "a finer tool keeps what a heavy one can't draw" {
  expect Tool.all.map(tool => fit(:sieve, Room.even(7_000), tool).drawn)
    == [:sieve, :net, :lattice, :lattice]
}

test "more room never gives a simpler motif" (motif: Motif, a: Microns, b: Microns, tool: Tool) {
  expect fit(motif, Room.even(min(a, b)), tool).drawn.needs
    <= fit(motif, Room.even(max(a, b)), tool).drawn.needs
}

expect [Motif.petal, :wave].map(it => fit(it, Room.even(3_500), :heavy).drawn) == [:bar, :stripe]

// A ripple has no drops, so it isn't held to their room.
expect fit(:wave, Room { ..Room.even(12_000), wave: 1_000 }, :heavy).drawn == :ripple
