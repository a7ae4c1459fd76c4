import ../fixtures { changed, kevs_way }

test "any charter reads back from its link, which needs no escaping" (sent: Charter) {
  fragment = fragment_for(sent)
  expect charter_in(fragment) == sent
  expect fragment[prefix.size..].bytes.all(
    it => it is 'a'..='z' | 'A'..='Z' | '0'..='9' | '-' | '_'
  )
}

test "a link that's cut short anywhere is unreadable" {
  whole = fragment_for(kevs_way)
  for size in 0..whole.size { expect charter_in(whole[..size]) is none }
}

test "a link can't smuggle in its own stops, or a mark that's off the pane" {
  (honest, forged) = each((`"line"`, `"stops":[],"line"`), (`"x":700`, `"x":961`))
  written = json.encode(kevs_way)
  expect written.contains(honest)
  expect charter_in(prefix + codec.base64_url(written.replace(honest, forged))) is none
}

test "whatever figure is forged, the link gets an answer" (figure: Int, which: u8) {
  forged = changed(kevs_way, it => match which % 8 {
    0 => it.terms.bead_x = figure
    1 => it.terms.ladybird_x = figure
    2 => it.terms.mist = figure
    3 => it.terms.specks = figure
    4 => it.terms.scratch = figure
    5 => it.terms.passengers[0].x = figure
    6 => it.terms.passengers[0].radius = figure
    else => it.terms.passengers[0].start = figure
  })

  arrived = charter_in(fragment_for(forged)) else panic("it's well made")
  _ = arrived.approve("P1") catch _ { return }
}
