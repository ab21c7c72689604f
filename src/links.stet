// The symbolic links by which terminals are found.
import file_details
import io
import system
import unix { Metadata }

// Linux gives up after this many too.
const max_chain = 40

// The link that finally names the file at `path`, or none if `path` names it directly.
pub fn last_in_chain(path: Path) -> Metadata? {
  var place = copy path, last: Metadata? = none
  for _ in 0..=max_chain {
    found = file_details.metadata(place, follow: false) else fail io.error(path, :missing)
    if found.kind is not :link { return last }
    last = found

    // The runtime won't read a link in /proc/PID/fd, but that names its file directly.
    place = follow_once(place) catch io.Error { reason: :denied, .. } { return last }
  }

  fail io.error(path, :link)
}

// Any `..` is left for the system to resolve, since the folder before it may be a link too.
fn follow_once(link: Path) -> Path {
  target = read(link)
  folder = if target.starts_with("/") { none } else { link.parent() }
  system.any_path(if folder is some(start) { "{start.encoded()}/{target}" } else { target })
}

fn read(link: Path) -> Text { system.decode_file_name(file_details.link_target(link)) }
