// Decides whether an output can be a frame, and moves it into the shot folder.
part of shot

// Why an output can't be a frame.
pub table Flaw | description: Str {
  missing      | "wrote nothing to $OUTPUT"
  empty        | "left $OUTPUT empty"
  not_files    | "left a link or a special file in $OUTPUT"
  hard_link    | "left a hard link in $OUTPUT, where it needs a copy"
}

// An output is a file, or a folder of them. A link might lead back into the scratch folder, and so
// to nothing once that's swept. A file with a second name could be rewritten by way of that.
pub fn Scratch.flaw(self) -> Flaw? {
  output = io.stat_no_follow(@output) else return :missing
  paths: List<Path> = if output.kind is :folder {
    io.walk(@output, enter: _ => true).map(entry => entry.path)
  } else {
    [@output]
  }

  parts = paths.map(path => {
    file_details.metadata(path, follow: false) else fail io.error(path, :missing)
  })

  if parts.any(part => part.kind is :file and part.links > 1) { return :hard_link }
  if parts.any(part => part.kind is not :file | :folder) { return :not_files }
  if parts.any(part => part.kind is :file and part.size > 0) { none } else { :empty }
}

// Moves an output into the shot folder, by one rename that can't replace anything. Returns false
// if the frame is already there.
pub fn Shot.publish(self, scratch: Scratch) -> Bool {
  claim never uses files except [files.read, io.sync_tree, io.rename_new, unlock, relock]
  claim before unlock(path) { path == scratch.folder or path == scratch.output }
  claim io.rename_new.calls.size <= 1

  // The attempt's own output goes to its own frame's name, and is on the disk before it does.
  claim before io.rename_new(from, to, durable) {
    from == scratch.output and is_at(to, @folder, @names.name_of(scratch.ticket.frame)) and durable
  }

  // A folder's files are synced first too.
  claim before io.rename_new(from, _, _) {
    io.sync_tree(from) returned _
      or any io.stat_no_follow(asked) returned stat { asked == from and stat?.kind != :folder }
  }

  // True means that it was moved, and false that the name was taken.
  claim (succeeds and result) == (io.rename_new returned _)
  claim (succeeds and not result) == (io.rename_new failed io.Error { reason: :exists, .. })

  // A rename syncs a file's contents first, but not those of the files in a folder.
  if io.stat_no_follow(scratch.output)?.kind == :folder { io.sync_tree(scratch.output) }
  place = @path_of(scratch.ticket.frame)
  while_writable([scratch.folder, scratch.output], () => {
    io.rename_new(scratch.output, place) catch io.Error { reason: :exists, .. } { return false }
    true
  })
}
