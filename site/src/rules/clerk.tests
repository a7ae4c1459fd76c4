import ./drop
import ./frost

test "a copy of each of the seven grows the original's ice, and the drop takes the same path" {
  original = commissions.all[each(0..7)]
  copied = write_out("P1", terms.copied_from(original), original.chiefs_plan)
  [ice, same_ice] = [original, copied].map(it => {
    frost.at_sunrise(it.journey, it.chiefs_plan).glass.crystals
  }) else panic("there are two")

  expect same_ice == ice
  expect drop.descend(copied.journey, same_ice) == drop.descend(original.journey, ice)
  expect copied.allowance == original.allowance and copied.terminus == original.terminus
  expect copied.journey.stops == original.journey.stops
  expect copied.journey.notices == original.journey.notices
  expect copied.journey.influences.map(it => it.hat)
    == original.journey.influences.map(it => it.hat)
}

test "the log tells of a passenger by the name that they have now" {
  var chosen = terms.copied_from(commissions.all[0])
  chosen.passengers[0].name = "Aunt Maud"
  expect journey_of(chosen).log(105)[0].1 == "Aunt Maud begins to breathe on the Company's glass."
}

// A letter is 9.8 mm wide, and the border is 4 mm in from each side.
test "a notice's words fit inside its border" {
  for width in 40..=960 {
    words = notice_on(Patch { x: 0, y: 0, width, height: 40 }).words
    expect words.size <= 2 and words.all(line => line.size * 98 <= (width - 8) * 10)
  }
}
