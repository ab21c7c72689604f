// Cleans up after work that may fail.

// Runs `clean_up` however `work` ends. If both fail, it fails as `clean_up` did.
pub fn with_cleanup<E>(work: fn() fails E, clean_up: fn() fails E) {
  var nothing = ()
  with_resource(edit nothing, (edit _) => work(), _ => clean_up())
}

// The same, where the work changes what has to be cleaned up, so that two closures can't share it.
pub fn with_resource<T: Any, E>(
  edit resource: T,
  work: fn(edit T) fails E,
  clean_up: fn(T) fails E,
) {
  work(edit resource) catch e {
    clean_up(resource)
    fail e
  }

  clean_up(resource)
}
