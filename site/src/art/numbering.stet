// How the regions are numbered. Each cell of the shell's map holds the code of its region.
import ../rules/design { Part, Slot, most_bands }

// A region is one part of one fill of a ring, all the way round the egg. The dividing lines and the
// outlines are two more.
pub type Place = dividers | outlines | part(ring: Int, slot: Slot, part: Part)

// The lines have the first codes. The rings follow from the tip down, each with a code for every
// part of its first fill, and then of its second.
pub const divider_code: u8 = 0
pub const outline_code: u8 = 1
const line_codes = 2
const codes_a_fill = 3
const codes_a_ring = 2 * codes_a_fill

// The lines and this many rings have all of the codes below the result.
pub fn codes_for(ring_count: Int) -> Int { line_codes + ring_count * codes_a_ring }

pub const code_count = codes_for(most_bands)

pub fn code_of(ring: Int, slot: Slot, part: Part) -> u8 {
  u8(codes_for(ring) + Int(slot) * codes_a_fill + Int(part))
}

pub fn place_of(code: u8) -> Place {
  if code == divider_code { return :dividers }
  if code == outline_code { return :outlines }
  number = Int(code) - line_codes
  (ring, in_ring) = (number / codes_a_ring, number % codes_a_ring)
  :part(ring, Slot.all[in_ring / codes_a_fill], Part.all[in_ring % codes_a_fill])
}

// The code that the painter marks a place with is read back as that place.
pub proof fn codes_read_back(ring: Int, slot: Slot, part: Part) {
  require 0 <= ring < most_bands
  claim place_of(code_of(ring, slot, part)) == :part(ring, slot, part)
  claim place_of(divider_code) == :dividers and place_of(outline_code) == :outlines
}
