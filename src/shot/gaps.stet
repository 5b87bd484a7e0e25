// Finds the frames that the shot folder lacks, and tells a frame from a placeholder.
part of shot

// The frames that the shot folder lacks, in order. `absent` has those whose names are free.
pub data Gaps { absent: List<FrameNumber> = [], placeholders: List<FrameNumber> = [] }

pub fn Gaps.is_empty(self) -> Bool { @absent.is_empty() and @placeholders.is_empty() }

pub fn Gaps.all(self) -> List<FrameNumber> { (@absent + @placeholders).sorted() }

pub fn Shot.gaps(self, range: FrameRange) -> Gaps {
  claim never uses files except [files.read, io.sync]
  claim if succeeds {
    any io.list_names(listed) returned present {
      listed == @folder and every frame: FrameNumber {
        result.absent.has(frame)
          == (range.first <= frame <= range.last and not present.has(@names.name_of(frame)))
      }
    }
  }

  // Any other frame is a placeholder, unless it was looked into and had something in it.
  claim if succeeds {
    every frame: FrameNumber {
      if range.first <= frame <= range.last and not result.absent.has(frame) {
        result.placeholders.has(frame) or Shot.has_contents(_, frame) returned true
      }
    }
  }

  claim if succeeds {
    every frame in result.placeholders {
      not result.absent.has(frame) and Shot.has_contents(_, frame) returned false
    }
  }

  claim if succeeds {
    every i in 0..result.absent.size {
      every j in 0..i { result.absent[j] < result.absent[i] }
    }
  }

  claim before io.list_names(listed) { io.sync(listed) returned _ }

  // A move that was cut short may have left a name that a power failure would still take away.
  io.sync(@folder)
  present = Set.of(io.list_names(@folder))
  var absent = List<FrameNumber>(), placeholders = List<FrameNumber>()
  for frame in range.first..=range.last {
    if not present.has(@names.name_of(frame)) {
      absent.push(frame)
    } else if not @has_contents(frame) {
      placeholders.push(frame)
    }
  }

  Gaps { absent, placeholders }
}

// Whether a file that isn't empty is at the frame's name or below it, wherever links lead.
fn Shot.has_contents(self, frame: FrameNumber) -> Bool {
  claim if succeeds and result {
    any io.stat(_) returned some(found) { found.kind is :file and found.size > 0 }
  }

  var unvisited: List<Path> = [@path_of(frame).any_links()], seen = Set<(Int, Int)>()
  while unvisited.pop() is some(path) {
    {
      stat = io.stat(path) else continue
      if stat.kind is :file and stat.size > 0 { return true }

      // Links can make a cycle of folders.
      if stat.kind is :folder and seen.add((stat.device, stat.inode)) {
        unvisited.extend(io.walk(path, enter: _ => false).map(entry => entry.path.any_links()))
      }
    } catch e {
      if e.reason is :canceled { fail e }
      Log.line("couldn't look into {e}")
    }
  }

  false
}
