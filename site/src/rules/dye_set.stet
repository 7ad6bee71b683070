// A set of dyes as a small number, with a bit for each, so that it can index a table.
import ./dye { Dye }

pub type DyeSet = u16 where it < 4096

fn only(dye: Dye) -> DyeSet { u16(1) << Int(dye) }

pub fn holds(set: DyeSet, dye: Dye) -> Bool { (set & only(dye)) != 0 }

pub fn without(set: DyeSet, dye: Dye) -> DyeSet {
  claim every other: Dye { holds(result, other) == (holds(set, other) and other != dye) }
  claim if holds(set, dye) { result < set }

  set & ~only(dye)
}

pub fn is_within(set: DyeSet, all: DyeSet) -> Bool {
  claim result == every dye: Dye { not holds(set, dye) or holds(all, dye) }
  claim if result { set <= all }

  (set & ~all) == 0
}

pub fn are_apart(a: DyeSet, b: DyeSet) -> Bool {
  claim result == every dye: Dye { not (holds(a, dye) and holds(b, dye)) }

  (a & b) == 0
}

pub fn set_of(dyes: [Dye]) -> DyeSet {
  claim every dye: Dye { holds(result, dye) == dyes.has(dye) }

  var set: DyeSet = 0
  for dye in dyes { set |= only(dye) }
  set
}
