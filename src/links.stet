// The symbolic links by which terminals are found.
import file_details
import io
import system
import unix { Metadata }

// Linux gives up after this many too.
const max_chain = 40

// A terminal's name, which stays the same from run to run.
//
// A listener's link is marked, so that a restart can tell it from anybody else's: it's made in a
// hidden folder, and then hard-linked into its place. So wherever a kill comes, none is unmarked.
pub data Link { folder: Path, name: Text, is_marked: Bool }

fn marks(folder: Path) -> Path { "{folder}/.links" }

pub fn Link.path(self) -> Path { "{@folder}/{@name}" }

fn Link.mark(self) -> Path { "{marks(@folder)}/{@name}" }

pub fn Link.make(self, device: Str) {
  @vacate()
  target = system.any_path(device)
  if not @is_marked { return file_details.make_symlink(target, @path()) }

  if not io.exists(marks(@folder)) {
    file_details.make_folder(marks(@folder), 0o777, durable: false)
  }

  io.remove(@mark(), durable: false)
  file_details.make_symlink(target, @mark())
  file_details.make_hard_link(@mark(), @path())
}

// Removes a terminal's link that's in its place, and nothing else.
pub fn Link.vacate(self) {
  if device_at(@path()) is not none { io.remove(@path(), durable: false) }
}

// Whether something is in its place, and `path` is another name for that.
pub fn Link.is_at(self, path: Path) -> Bool {
  own = file_details.metadata(@path(), follow: false) else return false

  // A path that can't be looked at isn't the one that just was.
  other = file_details.metadata(path, follow: false) catch _ { none }
  other is some(found) and found.is_same_file(own)
}

// Removes every listener's link, whichever run made it. The caller has to hold the folder's lock.
pub fn remove_marked(folder: Path) {
  names = io.list_names(marks(folder)) catch io.Error { reason: :missing, .. } { return }
  for name in names {
    link = Link { folder, name, is_marked: true }
    if link.is_at(link.mark()) { io.remove(link.path(), durable: false) }
    io.remove(link.mark(), durable: false)
  }

  io.remove(marks(folder), durable: false)
}

// The pseudo-terminals that a folder's links name, whether or not they exist.
pub fn devices_in(folder: Path) -> Set<Text> {
  Set.of(io.list_names(folder).filter_map(name => device_at("{folder}/{name}")))
}

fn device_at(path: Path) -> Text? {
  if file_details.metadata(path, follow: false)?.kind != :link { return none }
  target = read(path) catch io.Error { reason: :missing, .. } { return none }
  if target.starts_with("/dev/pts/") { target } else { none }
}

// The link that finally names the file at `path`, or none if `path` names it directly.
pub fn last_in_chain(path: Path) -> Metadata? {
  var place = copy path, last: Metadata? = none
  for _ in 0..=max_chain {
    found = file_details.metadata(place, follow: false) else fail io.error(path, :missing)
    if found.kind is not :link { return last }
    last = found

    // The runtime won't read a link in /proc/PID/fd, but that names its file directly.
    place = follow_once(place) catch io.Error { reason: :denied, .. } { return last }
  }

  fail io.error(path, :link)
}

// Any `..` is left for the system to resolve, since the folder before it may be a link too.
fn follow_once(link: Path) -> Path {
  target = read(link)
  folder = if target.starts_with("/") { none } else { link.parent() }
  system.any_path(if folder is some(start) { "{start.encoded()}/{target}" } else { target })
}

fn read(link: Path) -> Text { system.decode_file_name(file_details.link_target(link)) }
