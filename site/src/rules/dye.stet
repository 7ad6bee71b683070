// The colors that an egg can have.
import json { Json }

// The rows run from light to dark. The first is the shell's own color, which needs no dye.
pub table Dye | title: Str | rgb: Int {
  white       | "White"    | 0xf7f1e3
  yellow      | "Yellow"   | 0xf8ca28
  sky         | "Sky blue" | 0x6fc0dc
  orange      | "Orange"   | 0xf0841e
  pink        | "Pink"     | 0xe5688f
  green       | "Green"    | 0x3f9448
  scarlet     | "Scarlet"  | 0xd1281f
  blue        | "Blue"     | 0x2450a6
  violet      | "Violet"   | 0x5b2a83
  wine        | "Wine"     | 0x741422
  walnut      | "Walnut"   | 0x42260f
  black       | "Black"    | 0x17141a
}

pub Dye is Json

pub fn Dye.is_darker_than(self, other: Dye) -> Bool { Int(self) > Int(other) }

pub fn Dye.swapped(self, a: Dye, b: Dye) -> Dye {
  if self == a { b } else if self == b { a } else { self }
}
