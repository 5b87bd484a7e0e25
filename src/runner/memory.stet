// The memory guard. It estimates whether the machine has the memory for a duplicate, by what its
// original holds now.
part of runner

// What couldn't be read is left out.
data Memory { available_kb: Int? = none, resident_kb: Map<Ticket, Int> = Map() }

fn Memory.fits_duplicate_of(self, original: Ticket) -> Bool {
  available = @available_kb else return false
  @resident_kb.get(original) is some(resident) and resident <= available
}

fn Runner.measure_memory(edit self, processes: Snapshot) {
  // Without race slots, the attempts never outnumber `--slots`.
  if @schedule.allowance.race_slots == 0 { return }

  var resident_kb = Map<Ticket, Int>()
  for attempt in @attempts {
    if attempt.ticket().is_duplicate() { continue }
    resident = processes.resident_kb_of_job(attempt.job.pid()) else continue
    resident_kb[attempt.ticket()] = resident
  }

  @memory = Memory { available_kb: proc.available_kb(), resident_kb }
}

// Whether there's the memory for the original's duplicate to run beside so many other attempts.
// The artist has already allowed for `--slots` of them.
fn Runner.has_memory_beside(self, others: Int, original: Ticket) -> Bool {
  others < @schedule.allowance.slots or @memory.fits_duplicate_of(original)
}

// Whether there's both a slot and the memory for the original's duplicate.
fn Runner.has_room_for(self, original: Ticket) -> Bool {
  claim result
    == (@schedule.has_slot_to_race()
      and (@attempts.size + 1 <= @schedule.allowance.slots
        or (@memory.available_kb is some(available)
          and @memory.resident_kb.get(original) is some(resident)
          and available >= resident)))

  @schedule.has_slot_to_race() and @has_memory_beside(@attempts.size, original)
}
