// When a rinse in orange can take the place of a wash.
import ./covering { Dyeing, covers }
import ./dye { Dye }

// To the shell, a rinse is a bath of orange.
pub const orange_rinse = Dyeing { dye: :orange }

// The first of the dyes that are still to come that would meet a rinse's orange and can't cover it.
// A dab leaves that orange on the rest of the shell, so it lasts until the next bath.
pub fn obstacle_to_rinse(to_come: [Dye], dabs: [Dye]) -> Dye? {
  dye = try to_come.first()
  if not covers(dye, :orange) { return dye }
  if dabs.has(dye) { obstacle_to_rinse(to_come[1..], dabs) } else { none }
}

pub fn can_rinse(bare: Dye, to_come: [Dye], dabs: [Dye]) -> Bool {
  orange_rinse.strips(bare) and obstacle_to_rinse(to_come, dabs) is none
}
