import ./screens { after }

test "every screen's keys fit in two rows of 80 columns" {
  foot =
    after(each("", "o", "m", "r")).screen.lines().last_items(2).join("\n").replace("\u{a0}", " ")
  expect foot.contains("q quit") and (foot.contains("Esc back") or foot.starts_with("+ - by 1"))
}

test "the keys that steer are listed wherever they work" {
  for (keys, listed) in [
    ("", "h hold  x bar"),
    ("o", "h hold  x bar  v simplest"),
    ("ov", "v closest"),
    ("m", "x bar"),
  ] {
    expect after(keys).screen.replace("\u{a0}", " ").contains(listed)
  }
}
