import ./tides { Tide }

test "two prints look alike only if they are alike, even without color" {
  var glyphs = Set<Text>()
  for animal in Animal.all {
    glyphs.add(glyph(Print { animal, stance: :standing }))
    for heading in Heading.all {
      glyphs.add(glyph(Print { animal, stance: :moving(heading) }))
    }
  }

  expect glyphs.size == 5 * 9 and glyphs.all(text => tui.display_width(text) == 2)
}

test "the fox's print lies on the heron's trail" {
  var frame = Frame((width, height))
  draw(edit frame, Tide(3).real, :true_color, _ => none)
  expect frame.text() == """
    (nest)· · · · · · · · · · ·  den  · ·
    · · · Ψ↘Ψ↘· ·  oak  · · · · ♣↙· · · ·
    · · · · · Ψ↘Ψ↘Ψ↘· · · · · · · · · · ·
    · · · · · · · · Ψ↘Ψ↘Ψ↘· · · · · · · ·
    · · · · · · · · · · · ♣↙Ψ↘· · · · · ·
    stone · · · · · · · · · · Ψ↘Ψ↘Ψ↘· · ·
    · · · · · · · · ♣↙· · · · · · · ≈pool≈
    · · · · · · · · · · · · · · · · · · ·
    · · · · · · · · · · · · · · · · · · ·
    · · · · · ♣↙· · · · · · · · · · · · ·
    · · · reeds‖· · · · · =log==· · · · ·
    """
}

test "a glowing print is black on a terminal with 16 colors, and keeps its own color with more" {
  (palette, expected) =
    each((ColorSupport.ansi16, Color.black), (ColorSupport.ansi256, animal_color(:heron)))
  var frame = Frame((width, height))
  draw(edit frame, Tide(1).real, palette, _ => glow_color(:missing))
  expect frame.runs()[1].any(run => run.text.contains("Ψ") and run.style.color == expected)
}

test "no two kinds of glow look alike, or like bare mud, on a terminal with fewer colors" {
  palette = each(ColorSupport.ansi16, ColorSupport.ansi256)
  brightness = each(76..=100)
  backgrounds = Difference.all.map(kind => glow_color(kind, brightness)) + [mud_color]
  sent = backgrounds.map(
    background => tui.format_runs([tui.Run { text: " ", style: Style { background } }], palette)
  )
  expect Set.of(sent).size == 4
}

test "a lit cell looks like no glow, nor like bare mud, on any terminal that has styles" {
  palette = each(ColorSupport.no_color, :ansi16, :ansi256, :true_color)
  sent = tui.format_runs([tui.Run { text: " ", style: lit_style }], palette)
  expect sent != " " and not lit_style.underline

  // Its color is what shows behind the print.
  brightness = each(76..=100)
  for color in Difference.all.map(kind => glow_color(kind, brightness)) + [mud_color] {
    other = tui.format_runs([tui.Run { text: " ", style: Style { ..lit_style, color } }], palette)
    expect palette is :no_color or sent != other
  }
}

test "a marked cell stands out from its glow and the other marks, on a terminal with fewer colors" {
  palette = each(ColorSupport.ansi16, ColorSupport.ansi256)
  (kind, brightness) = (each(Difference.all), each(76..=100))
  others = Difference.all.map(other => glow_color(other, brightness))
    + Difference.all.filter(other => other != kind).map(mark_color)
  sent = ([mark_color(kind), lit_style.color] + others).map(
    background => tui.format_runs([tui.Run { text: " ", style: Style { background } }], palette)
  )
  expect not sent[1..].has(sent[0])
}
