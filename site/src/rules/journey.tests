expect clock(0) == "00:30" and clock(95) == "02:05" and clock(night_length) == "06:30"

test "the doors stand open for ten minutes" {
  stop = Stop { name: "Gasworks", minute: 50 }
  journey = Journey { mist: 0, bead: Spot(0, 0), ladybird_x: 0, stops: [stop] }
  expect journey.stop_at(49) is none and journey.stop_at(60) is none
  expect journey.stop_at(50) == stop and journey.stop_at(59) == stop
}

test "a notice covers just its rectangle" {
  notice = Notice { words: [], corner: Spot(100, 200), width: 50, height: 20 }
  expect notice.covers(Spot(100, 200).vector()) and notice.covers(Spot(150, 220).vector())
  expect not notice.covers(Spot(151, 210).vector()) and not notice.covers(Spot(120, 221).vector())
}

test "a sleeper warms just a circle, from boarding until just before getting off" {
  center = Spot(100, 100)
  sleeper = Influence { name: "", effect: :forehead, center, radius: 50, start: 20, end: 30 }
  journey = Journey { mist: 0, bead: Spot(0, 0), ladybird_x: 0, influences: [sleeper] }
  rim = Spot(130, 140).vector()
  expect [19, 20, 29, 30].map(minute => journey.is_warm(rim, minute)) == [false, true, true, false]
  expect not journey.is_warm(Spot(131, 140).vector(), 20)
}

test "every minute of the night reads back from its clock, however the time is punctuated" {
  for minute in 0..=night_length {
    shown = clock(minute)
    for typed in [shown, shown[1..], shown.replace(":", ""), " {shown.replace(":", ".")} "] {
      expect minute_at(typed) == minute
    }
  }
}

test "what isn't a time isn't taken for one" {
  expect minute_at(each("", "3", "45", "3:5", "03:5", "0:4:5", "03:60", "24:00", "-1:00", "dawn"))
    is none
}
