// The lines of the file that tells later runs what each frame cost.
import crc
import ./frames { FrameNumber, NamePattern }
import ./meter { Cost }

// `size` is that of the output in bytes, which tells it from another that took its place.
pub data Entry { frame: FrameNumber, size: Int, cost: Cost }

// The checksum covers the frame's name too, since passes with other names may share a shot folder.
pub fn Entry.line(self, names: NamePattern) -> Text {
  fields = "{@frame} {@size} {@cost.wall.micros()} {@cost.cpu.micros()}"
  "{fields} {crc.crc32(0, "{names.name_of(@frame)} {fields}")}"
}

// Returns none if the line is damaged, or is about another name.
pub fn parse(line: [u8], names: NamePattern) -> Entry? {
  [frame, size, wall, cpu, _] = line.words().filter_map(word => word.to_int()) else return none
  cost = Cost {
    wall: try Duration.checked_from_micros(wall),
    cpu: try Duration.checked_from_micros(cpu),
  }

  entry = Entry { frame: try FrameNumber.of(frame), size, cost }
  if entry.line(names).bytes == line { entry } else { none }
}
