import random
import test_tabs { css, open_tab }
import ../helpers { drag, run_to_the_end, verdict }
import ../rules/journey { Journey }
import ../fixtures { near }

test "a bent guide gives its flattest gradient, or says that it's level in part" with test_tabs {
  tab = open_tab("/")
  tab.click("Borrow the Chief's plan")
  for (y, label) in [
    (165.0, "level in part"), (330.0, "level in part"), (210.0, "flattest 1 in 4.4"),
  ] {
    expect tab.texts(css(".gradient")) == ["1 in 2.9"]
    drag(tab, (420.0, 230.0), (420.0, y))
    expect tab.texts(css(".gradient")) == [label]
    tab.click("Undo")
  }

  tab.click("N9")
  tab.click("Borrow the Chief's plan")
  expect tab.texts(css(".gradient")) == ["flattest 1 in 11.8"]
}

// A hundred guides of all sizes. Some are barely bent, and some run along the pane's edge.
fn bent_guides(seed: u64) -> List<Guide> {
  var rng = random.new(seed)
  List.filled_by(100, _ => {
    start = Spot.nearest(rng.below(1100) - 70, rng.below(680) - 70)
    (size, bend) = ([40, 700][rng.below(2)], [2, 20, 200][rng.below(3)])
    end = near(edit rng, start, size, size)
    Guide(start, end).bent_through(near(edit rng, start.halfway_to(end), bend, bend))
  })
}

test "no part of a guide, as it's drawn, is flatter than its label says" (seed: u64) {
  for guide in bent_guides(seed) {
    figure = gradient(guide).cut_text("1 in ").1 else continue
    run = figure.to_float() else panic("a gradient is a number")
    points = guide.points()
    for i in 1..points.size {
      piece = points[i].minus(points[i - 1])

      // The label is rounded to a tenth, and each point to a micrometre.
      expect F64(piece.x.abs() - 2) <= (run + 0.05) * F64(piece.y.abs() + 2)
    }
  }
}

test "a curve's label is what a survey of a thousand places along it finds" (seed: u64) {
  for guide in bent_guides(seed) {
    (run, fall) = (guide.end.x - guide.start.x, guide.end.y - guide.start.y)
    is_curved = run * guide.bend_y != fall * guide.bend_x
    if not is_curved or guide.points().any(it => it.x is 0 | 960_000) { continue }
    places = List.filled_by(1003, i => {
      (straight, bulge) = ((i - 1) * 1000, 4 * (i - 1) * (1001 - i))
      Vector(run * straight + guide.bend_x * bulge, fall * straight + guide.bend_y * bulge)
    })

    chords = List.filled_by(1001, i => places[i + 2].minus(places[i]))
    if chords.all(it => it.y > 0) or chords.all(it => it.y < 0) {
      flattest = chords.map(it => F64(it.x.abs()) / F64(it.y.abs())).max() else panic("no chords")
      expect gradient(guide) == "flattest 1 in {flattest.to_fixed(1)}"
    } else {
      expect gradient(guide) == "level in part"
    }
  }
}

test "a straight guide's label goes from end to end" (start: Spot, end: Spot) {
  (run, fall) = (F64(end.x - start.x).abs(), F64(end.y - start.y).abs())
  expect gradient(Guide(start, end))
    == if fall == 0.0 { "level" } else { "1 in {(run / fall).to_fixed(1)}" }
}

fn label_through(start: Spot, middle: Spot, end: Spot) -> Text {
  gradient(Guide(start, end).bent_through(middle))
}

test "a guide that's level only at its very end is level in part" {
  expect label_through(Spot(70, 110), Spot(420, each(170, 290)), Spot(770, 350)) == "level in part"
  expect label_through(Spot(70, 110), Spot(420, 171), Spot(770, 350)) == "flattest 1 in 175.0"
}

test "a guide is still straight when its diamond has only been slid along it" {
  along = each(10, 90)
  expect label_through(Spot(100, 50), Spot(200 + along, 50), Spot(300, 50)) == "level"
  expect label_through(Spot(50, 100), Spot(50, 200 + along), Spot(50, 300)) == "1 in 0.0"
  expect label_through(Spot(0, 0), Spot(200 + 2 * along, 100 + along), Spot(400, 200)) == "1 in 2.0"
}

test "a part that runs down the pane's edge counts as upright" {
  // Unchecked, this would leave the pane at 1 in 25. It ends going 300 across for 796 down.
  expect label_through(Spot(0, 100), Spot(0, 201), Spot(100, 500)) == "flattest 1 in 0.4"
}

test "a curve that the top of the pane turns into the corner is level in part" {
  expect label_through(Spot(53, 119), Spot(0, 0), Spot(0, 0)) == "level in part"
}

test "a decoy's ring crosses Kev's dome where the decoy works, and not where it fails"
    with test_tabs {
  set_time_limit(120s)
  (down, finding) = each((400, "Spilled: The drop met the sill 155 mm out"), (388, "Delivered"))
  tab = open_tab("/")
  tab.click("N38")
  tab.click("Borrow the Chief's plan")
  tab.click("Move")
  drag(tab, (740.0, 375.0), (740.0, F64(down)))
  expect tab.attribute(css(".speck:has(.thirst)"), "transform") == "translate(740 {down})"

  // The dome's top is 350 mm down.
  expect tab.attribute(css(".thirst"), "r") == "40"
  run_to_the_end(tab)
  expect verdict(tab).starts_with(finding)
}

// Whether a stem in N1's mist stops level with a decoy's ring, where that just touches its guide.
fn is_stopped_by_ring(touch: Spot, side: Int) -> Bool {
  guide = Guide(Spot(100, touch.y), Spot(500, touch.y))
  plan = Plan {
    specks: [guide.start, Spot(touch.x, touch.y + side * decoy_reach)],
    guides: [guide],
  }

  grown = frost.at_sunrise(Journey { mist: 1000, bead: Spot(0, 0), ladybird_x: 0 }, plan)
  furthest = grown.glass.crystals.filter(it => it.rank == :stem).map(it => it.to.spot().x).max()
  furthest is some(x) and (x - touch.x).abs() <= decoy_reach
}

test "even the edge of a decoy's ring usually stops a stem that comes well after it" {
  set_time_limit(120s)

  // The mist lies in cells of 15 mm, and these places are all over one.
  places = List.filled_by(15, i => Spot(300 + i % 3 * 5, 200 + i / 3 * 3))
  stopped = [-1, 1].sum(side => places.count(touch => is_stopped_by_ring(touch, side)))
  expect stopped >= 20
}
