// When a rinse in orange can take the place of a wash.
import ./covering { Dyeing, covers }
import ./dye { Dye }
import ./order { washes_for }

// To the shell, a rinse is a bath of orange.
pub const orange_rinse = Dyeing { dye: :orange }

// Each dye up to and including the next bath can cover orange.
pub spec fn suits_orange(to_come: [Dye], dabs: [Dye]) -> Bool {
  every at in 0..to_come.size {
    if (every earlier in 0..at { dabs.has(to_come[earlier]) }) { covers(to_come[at], :orange) }
  }
}

// The first of the dyes that are still to come that would meet a rinse's orange and can't cover it.
// A dab leaves that orange on the rest of the shell, so it lasts until the next bath.
pub fn obstacle_to_rinse(to_come: [Dye], dabs: [Dye]) -> Dye? {
  claim (result is none) == suits_orange(to_come, dabs)

  // With no obstacle, an orange shell costs no more washes later than a white one would.
  claim if result is none {
    washes_for(to_come, dabs, :orange) == washes_for(to_come, dabs, :white)
  }

  dye = try to_come.first()
  if not covers(dye, :orange) { return dye }
  if dabs.has(dye) { obstacle_to_rinse(to_come[1..], dabs) } else { none }
}

pub fn can_rinse(bare: Dye, to_come: [Dye], dabs: [Dye]) -> Bool {
  orange_rinse.strips(bare) and obstacle_to_rinse(to_come, dabs) is none
}
