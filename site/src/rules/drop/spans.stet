// The stretches that the drop rolled, which its plaque gives.
part of drop

// A hop that's shorter than this doesn't end a span, and nor does such a short touch count as one.
const least_span = 12 * mm

fn spans_of(steps: [Drop]) -> List<Int> {
  var spans = List<Int>()

  // The fall from the bead counts as a leap, however short it is, so the first touch begins a span.
  var flown = least_span
  for i in 1..steps.size {
    distance = steps[i].at.minus(steps[i - 1].at).length()
    if steps[i].is_borne {
      if flown >= least_span { spans.push(0) } else { spans[spans.size - 1] += flown + distance }
      flown = 0
    } else {
      flown += distance
    }
  }

  spans.filter(span => span >= least_span).map(span => span / mm)
}
