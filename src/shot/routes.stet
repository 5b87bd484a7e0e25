// Resolves paths. A resolved path is absolute and has no link in it, so a place has only one.
part of shot

// Linux gives up on a path after this many.
const max_links = 40

// This needs the path to exist. `route_from` doesn't, and also tells how it got there.
fn resolve(path: Path) -> Path {
  claim if succeeds {
    any io.real_path(asked) returned real { asked == path and result == system.any_path(real) }
  }

  system.any_path(io.real_path(path))
}

// A name that's looked up in a resolved folder.
data Lookup { folder: Path, name: Text }

// What a path depends on, and what it resolves to. There's no `end` if the links go in a circle.
data Route { lookups: List<Lookup>, end: Path? }

// Follows `names`, such as a/../b, from a resolved folder. It takes one at a time, as the system
// does, but one that's missing is taken for a folder that's yet to be made.
fn route_from(start: Path, names: Str) -> Route {
  var at: Path = start, ahead = names_in(names).reversed(), lookups = List<Lookup>(), links = 0
  while ahead.pop() is some(name) {
    if name == ".." {
      at = parent_of(at)
      continue
    }

    next = system.any_path("{at.display().trim_suffix("/")}/{name}")
    lookups.push(Lookup { folder: at, name })
    if file_details.metadata(next, follow: false)?.kind != :link {
      at = next
      continue
    }

    if links >= max_links { return Route { lookups, end: none } }
    links += 1
    target = system.decode_file_name(file_details.link_target(next))
    if target.starts_with("/") { at = root() }
    ahead.extend(names_in(target).reversed())
  }

  Route { lookups, end: at }
}

fn names_in(path: Str) -> List<Text> {
  path.split('/').filter(name => name is not "" | ".").map(name => copy name)
}

// Routes only start from here. As a literal, it would be listed among the folders that are written.
fn root() -> Path { system.any_path("/") }

fn is_root(resolved: Path) -> Bool { resolved.display() == "/" }

fn parent_of(resolved: Path) -> Path {
  parent = resolved.display().cut_last('/').0
  if parent.is_empty() { root() } else { system.any_path(parent) }
}
