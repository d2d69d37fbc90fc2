import ./svg

test "every generated icon can be read, and is on a screen" {
  set = generated_set(each(0..12))
  expect set.screens.size == 4 and set.screens.all((_, screen) => Set.of(screen.icons).size == 8)
  for id, icon in set.icons {
    expect not svg.parse(icon.source()).layers().is_empty()
    expect set.icon_named(icon.name) == id
    expect set.screens.any((_, screen) => screen.icons.has(id))
  }
}

test "a seed decides the set" {
  expect generated_set(1) == generated_set(1) and generated_set(1) != generated_set(2)
}
