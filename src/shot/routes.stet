// Follows a path a name at a time, as the system does, to tell what it depends on. The paths here
// are absolute, and have no link before their last name.
part of shot

// Linux gives up on a path after this many.
const max_links = 40

// A name that's looked up in a folder.
data Step { folder: Text, name: Text }

// There's no `end` if the links go in a circle.
data Route { steps: List<Step>, end: Text? }

// Follows the names in `path` from the folder `start`. One that's missing is taken for a folder
// that's yet to be made.
fn route_from(start: Str, path: Str) -> Route {
  var at: Text = start, ahead = names_in(path).reversed(), steps = List<Step>(), links = 0
  while ahead.pop() is some(name) {
    if name == ".." {
      at = parent_of(at)
      continue
    }

    steps.push(Step { folder: at, name })
    next = "{at.trim_suffix("/")}/{name}"
    if file_details.metadata(system.any_path(next), follow: false)?.kind != :link {
      at = next
      continue
    }

    if links >= max_links { return Route { steps, end: none } }
    links += 1
    target = system.decode_file_name(file_details.link_target(system.any_path(next)))
    if target.starts_with("/") { at = "/" }
    ahead.extend(names_in(target).reversed())
  }

  Route { steps, end: at }
}

fn names_in(path: Str) -> List<Text> {
  path.split('/').filter(name => name is not "" | ".").map(name => copy name)
}

fn parent_of(path: Str) -> Text {
  parent = path.cut_last('/').0
  if parent.is_empty() { "/" } else { parent }
}
