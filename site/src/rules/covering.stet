// Which dye can go on which color. Dyes are see-through, so any other pair turns muddy.
import ./dye { Dye }

pub table covers(dye: Dye, under: Dye) -> Bool {
  _                 | :white                                  => true
  :walnut or :black | _                                       => dye.is_darker_than(under)
  :orange           | :yellow                                 => true
  :green            | :yellow or :sky                         => true
  :scarlet          | :yellow or :orange or :pink             => true
  :blue             | :sky                                    => true
  :violet           | :sky or :pink or :blue                  => true
  :wine             | :yellow or :orange or :pink or :scarlet => true
  _                 | _                                       => false
}

// Nothing shows through a lighter dye, and nothing is gained by dyeing twice.
claim every dye: Dye {
  every under: Dye {
    if under != :white and covers(dye, under) { dye.is_darker_than(under) }
  }
}

// A dye, as a bath or as a dab.
pub data Dyeing { dye: Dye, is_dab: Bool = false }

pub fn dyeing_of(dye: Dye, dabs: [Dye]) -> Dyeing { Dyeing { dye, is_dab: dabs.has(dye) } }

pub fn Dyeing.strips(self, under: Dye) -> Bool {
  @dye == :orange and not @is_dab and under is :sky | :green
}

pub fn Dyeing.can_go_on(self, under: Dye) -> Bool { covers(@dye, under) or @strips(under) }

// The bare shell's color after this, and after the wash that it may need first.
pub fn Dyeing.leaves(self, bare: Dye) -> Dye {
  if not @is_dab { @dye } else if @can_go_on(bare) { bare } else { :white }
}
