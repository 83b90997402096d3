// Tells where a symbolic link leads, without following it.
//
// Any call that would follow a link out of its folder is denied, and has the runtime print advice
// that's meant for programmers. So this reads each link on the way, and looks at nothing outside.
import file_details
import io
import system

const max_links = 40  // Linux takes a longer chain for a loop.

// Whether following `name` would leave the folder at any point, even to come back in.
pub fn leads_out(folder: Path, name: Str) -> Bool {
  claim never uses files except [files.read]

  var reached = List<Text>()      // The steps from the folder to here, none of which is a link.
  var ahead: List<Text> = [name]  // The steps that are left, with the next one last.
  var link_count = 0
  while ahead.pop() is some(step) {
    if step == ".." {
      if reached.pop() is none { return true }
      continue
    }

    reached.push(step)
    path = folder.inside(reached.join("/")) else panic("each step is a name")
    kind = io.stat_no_follow(path)?.kind
    if kind == :folder { continue }
    if kind != :link or link_count == max_links { return false }

    link_count += 1
    target = system.decode_file_name(file_details.link_target(path))
    if target.starts_with("/") {
      rest = steps_below(folder, steps(target)) else return true
      reached.clear()
      ahead.append(rest.reversed())
    } else {
      _ = reached.pop()
      ahead.append(steps(target).reversed())
    }
  }

  false
}

fn steps(path: Str) -> List<Text> {
  path.split('/').filter(step => step != "" and step != ".").map(step => Text(step))
}

// The rest of a full path that begins with the folder. As for the runtime, that has to be its real
// path, or the one that it was given by.
fn steps_below(folder: Path, full: [Text]) -> List<Text>? {
  (real, given) = (steps(io.real_path(folder)), steps(folder.display()))

  // These two answers are sure, since each compares with a path that's known in full.
  if steps_after(full, real) is some(rest) { return rest }
  if folder.display().starts_with("/") { return steps_after(full, given) }

  guess_steps_below(folder, full, real, given)
}

// The folder was given from the working folder, whose path the limits don't let us ask for. Either
// guess below can be wrong if the given path goes through a link, as NOTES.md says.
fn guess_steps_below(folder: Path, full: [Text], real: [Text], given: [Text]) -> List<Text>? {
  // If it looks like the end of the real path, guess that it is. That path has been ruled out.
  if real.last_items(given.size) == given and io.stat_no_follow(folder)?.kind != :link {
    return none
  }

  // Otherwise guess that whatever comes before its first appearance is the working folder.
  for at in 0..full.size {
    if steps_after(full[at..], given) is some(rest) { return rest }
  }

  none
}

fn steps_after(path: [Text], start: [Text]) -> List<Text>? {
  if path.first_items(start.size) == start { copy path[start.size..] } else { none }
}
