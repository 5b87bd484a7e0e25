// Estimates whether the machine has the memory for a duplicate, by what its original holds now.
import ./schedule { Ticket }

// What couldn't be read is left out.
pub data Memory { available_kb: Int? = none, resident_kb: Map<Ticket, Int> = Map() }

pub fn Memory.fits_duplicate_of(self, original: Ticket) -> Bool {
  available = @available_kb else return false
  @resident_kb.get(original) is some(resident) and resident <= available
}
