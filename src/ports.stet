// Opens the listeners' ports, and keeps a link to each for just as long as it's served.
import error
import exec { Exec }
import ./cleanups { with_resource }
import ./links { Link }
import ./listeners { Listener, Spec, Timing }
import ./terminals { Supply }

pub data Ports {
  specs: List<Spec>,
  timing: Timing,
  folder: Path,  // where their links go
  scale: Path,   // which no link may replace
}

// Passes the listeners to `serve`, and removes their links however that ends.
pub fn Ports.offer<E>(self, serve: fn(edit List<Listener>) fails E) {
  var opened = @open()
  with_resource(
    edit opened,
    (edit listeners) => {
      for listener in listeners { @link(listener) }
      serve(edit listeners)
    },
    listeners => @unlink(listeners),
  )
}

// They have no links yet.
fn Ports.open(self) -> List<Listener> {
  // Rule 12: a killed adapter's links are gone before there's any port, and no port has a device
  // that was named by those, or by any other link in the folder.
  claim before Exec.open_terminal(_, _) { links.remove_marked returned _ }
  claim before links.devices_in(_) { links.remove_marked never called }
  claim if succeeds {
    last links.devices_in returned named
      and every listener in result { not named.has(listener.terminal.device) }
  }

  var supply = Supply(links.devices_in(@folder))
  links.remove_marked(@folder)
  for spec in @specs {
    @refuse_clash(spec.link(@folder))
    spec.link(@folder).vacate()
  }

  @specs.map(spec => Listener.open(spec, @folder, @timing, edit supply))
}

fn Ports.link(self, listener: Listener) {
  @refuse_clash(listener.terminal.link)
  listener.terminal.make_link()

  // If the scale hasn't made its link yet, the clash only shows now.
  @refuse_clash(listener.terminal.link)
}

fn Ports.refuse_clash(self, own: Link) {
  if own.is_at(@scale) {
    fail error.other("{@scale.display()} can't be both the scale and a listener")
  }
}

fn Ports.unlink(self, listeners: [Listener]) {
  // Going by where each link leads also finds one that has lost its mark, as when somebody has made
  // it again. And one that can't be removed doesn't keep the others there.
  for listener in listeners { listener.terminal.unlink() }

  // That leaves the marks and their folder, and any link that still leads to a broken terminal
  // because it couldn't be pointed at the new one.
  as_cleanup(() => links.remove_marked(@folder)) catch e { Log.line("can't remove a link: {e}") }
}
