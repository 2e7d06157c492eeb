import ./tides { Tide }

test "two prints look alike only if they are alike, even without color" {
  var glyphs = Set<Text>()
  for animal in Animal.all {
    glyphs.add(glyph(Print { animal, stance: :standing }))
    for heading in Heading.all {
      glyphs.add(glyph(Print { animal, stance: :moving(heading) }))
    }
  }

  expect glyphs.size == 5 * 9 and glyphs.all(text => tui.display_width(text) == 2)
}

test "the fox's print lies on the heron's trail" {
  var frame = Frame((width, height))
  draw(edit frame, Tide(3).real, _ => none)
  expect frame.text() == """
    (nest)· · · · · · · · · · ·  den  · ·
    · · · Ψ↘Ψ↘· ·  oak  · · · · ♣↙· · · ·
    · · · · · Ψ↘Ψ↘Ψ↘· · · · · · · · · · ·
    · · · · · · · · Ψ↘Ψ↘Ψ↘· · · · · · · ·
    · · · · · · · · · · · ♣↙Ψ↘· · · · · ·
    stone · · · · · · · · · · Ψ↘Ψ↘Ψ↘· · ·
    · · · · · · · · ♣↙· · · · · · · ≈pool≈
    · · · · · · · · · · · · · · · · · · ·
    · · · · · · · · · · · · · · · · · · ·
    · · · · · ♣↙· · · · · · · · · · · · ·
    · · · reeds‖· · · · · =log==· · · · ·
    """
}
