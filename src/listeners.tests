expect Spec.read("gate:display:stream") == Spec { name: "gate", format: :display, mode: :stream }

test "a listener needs a plain name, a format and a mode" {
  text = each(
    "gate",
    "gate:display",
    "gate:led:stream",
    "gate:display:both",
    ":stock:stream",
    "../gate:stock:stream",
    "a/b:stock:stream",
    "gate:stock:stream:",
  )
  expect Spec.read(text) is none
}
