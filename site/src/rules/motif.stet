// The motifs, and which form of each a tool can draw in the room that it has.
import json { Json }
import ./tool { Microns, Tool }

// An emblem keeps its shape, and sits in the middle of its field. A border is stretched from edge
// to edge, so it joins up with its neighbors. A mesh is tiled over the field and cut off at its
// edges.
pub type Kind = emblem | border | mesh

// `needs` is the least room that a motif can be drawn in, in widths of the wax line. `simpler` is
// the form that takes its place when it has less.
pub table Motif | title: Str     | kind: Kind | needs: u8 | simpler: Motif {
  plain         | "Plain"        | :emblem    | 0         | :plain
  dot           | "Dot"          | :emblem    | 3         | :plain
  cross         | "Cross"        | :emblem    | 5         | :dot
  ring          | "Ring"         | :emblem    | 6         | :dot
  spark         | "Spark"        | :emblem    | 7         | :cross
  star          | "Star"         | :emblem    | 12        | :spark
  rose          | "Rose star"    | :emblem    | 24        | :star
  windmill      | "Windmill"     | :emblem    | 11        | :cross
  sun           | "Sun"          | :emblem    | 20        | :ring
  clover        | "Clover"       | :emblem    | 10        | :cross
  flower        | "Flower"       | :emblem    | 18        | :clover
  twig          | "Twig"         | :emblem    | 11        | :cross
  sprig         | "Sprig"        | :emblem    | 20        | :twig
  wheat         | "Wheat"        | :emblem    | 20        | :twig
  tulip         | "Tulip"        | :emblem    | 18        | :twig
  fir           | "Fir"          | :emblem    | 15        | :twig
  horns         | "Ram's horns"  | :emblem    | 20        | :twig
  stripe        | "Stripe"       | :border    | 3         | :plain
  ripple        | "Ripple"       | :border    | 4         | :stripe
  wave          | "Wave"         | :border    | 10        | :ripple
  bar           | "Bar"          | :border    | 2         | :plain
  zigzag        | "Zigzag"       | :border    | 4         | :bar
  teeth         | "Wolf's teeth" | :border    | 6         | :zigzag
  rope          | "Rope"         | :border    | 7         | :zigzag
  leaf          | "Leaf"         | :border    | 4         | :bar
  petal         | "Petal"        | :border    | 8         | :leaf
  lattice       | "Lattice"      | :mesh      | 6         | :plain
  net           | "Net"          | :mesh      | 12        | :lattice
  sieve         | "Sieve"        | :mesh      | 21        | :net
  checker       | "Checker"      | :mesh      | 12        | :lattice
}

pub Motif is Json

// A simpler form is placed in the same way, and needs less room.
claim every motif: Motif { motif == :plain or motif.simpler.needs < motif.needs }
claim every motif: Motif { motif.simpler == :plain or motif.simpler.kind == motif.kind }

pub fn Motif.is_plant(self) -> Bool { self is :twig | :sprig | :wheat | :tulip | :fir }

// The room in a field. Two forms have their own measures. A wave's drops need width just where they
// lie, and a stripe round a ribbon needs none.
pub data Room { usual: Microns, wave: Microns, stripe: Microns }

pub fn Room.even(size: Microns) -> Room { Room { usual: size, wave: size, stripe: size } }

pub fn Room.for_form(self, form: Motif) -> Microns {
  // A Fit's claims go by this too, so they'd follow it into a mistake. No other form may borrow
  // either of the two measures.
  claim if form != :wave and form != :stripe { result == @usual }
  claim if form == :wave { result == @wave }
  claim if form == :stripe { result == @stripe }

  match form {
    :wave => @wave
    :stripe => @stripe
    else => @usual
  }
}

fn Motif.is_too_fine(self, room: Room, tool: Tool) -> Bool {
  room.for_form(self) < Int(@needs) * tool.line_width
}

// The first of a motif's forms that a line of this width can draw.
spec fn first_drawable(motif: Motif, room: Room, line_width: Int) -> Motif {
  decreases motif.needs

  if motif == :plain or room.for_form(motif) >= motif.needs * line_width { return motif }
  first_drawable(motif.simpler, room, line_width)
}

// What will really be drawn in a field. Only `fit` makes one, and the painter takes nothing else.
pub type Fit {
  pub readonly chosen: Motif,
  pub readonly drawn: Motif,
  pub readonly room: Room,
  pub readonly tool: Tool,
}
  claim @room.for_form(@drawn) >= Int(@drawn.needs) * @tool.line_width
  // No detail is given up without need.
  claim @drawn == first_drawable(@chosen, @room, @tool.line_width)

pub fn fit(chosen: Motif, room: Room, tool: Tool) -> Fit {
  claim result.chosen == chosen and result.room == room and result.tool == tool

  var drawn = chosen
  while drawn.is_too_fine(room, tool) { drawn = drawn.simpler }

  Fit { chosen, drawn, room, tool }
}

pub fn Fit.is_simplified(self) -> Bool { @drawn != @chosen }
