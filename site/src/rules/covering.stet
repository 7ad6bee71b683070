// Which dye can go on which color. Dyes are see-through, so any other pair turns muddy.
import ./dye { Dye }

pub table covers(dye: Dye, under: Dye) -> Bool {
  _                 | :white                                  => true
  :walnut or :black | _                                       => dye.is_darker_than(under)
  :orange           | :yellow                                 => true
  :green            | :yellow or :sky                         => true
  :scarlet          | :yellow or :orange or :pink             => true
  :blue             | :sky                                    => true
  :violet           | :sky or :pink or :blue                  => true
  :wine             | :yellow or :orange or :pink or :scarlet => true
  _                 | _                                       => false
}

// Nothing shows through a lighter dye, and nothing is gained by dyeing twice.
claim every dye: Dye {
  every under: Dye {
    if under != :white and covers(dye, under) { dye.is_darker_than(under) }
  }
}

pub fn bath_strips(dye: Dye, under: Dye) -> Bool { dye == :orange and under is :sky | :green }

pub fn bath_covers(dye: Dye, under: Dye) -> Bool { covers(dye, under) or bath_strips(dye, under) }
