// Why a drop that repeats itself must have met ice. None of this is ever run.
part of drop

proof fn only_ice_makes_it_repeat(steps: [Drop], stems: [Crystal]) {
  require every i in 1..steps.size {
    steps[i - 1].is_about_to_meet(stems) or steps[i].has_fallen_from(steps[i - 1])
  }

  require steps.size > 0 and steps[..steps.size - 1].has(steps[steps.size - 1])
  claim ends_on_ice(steps, stems)

  if steps[..steps.size - 1].find(steps[steps.size - 1]) is some(first) {
    a_fall_never_repeats(steps, first, steps.size - 1)
  }
}

// A drop that's thrown up slows at every step, and from then on it gets lower at every step.
proof fn a_fall_never_repeats(steps: [Drop], first: Int, last: Int) {
  require 0 <= first < last < steps.size
  claim if every i in first + 1..last + 1 { steps[i].has_fallen_from(steps[i - 1]) } {
    if steps[first].velocity.y <= 0 {
      steps[last].velocity.y > steps[first].velocity.y
    } else {
      steps[last].velocity.y > 0 and steps[last].at.y > steps[first].at.y
    }
  }

  if last > first + 1 { a_fall_never_repeats(steps, first, last - 1) }
}
