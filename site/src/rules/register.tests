import ../fixtures { backward, changed, short_way }
import ./clerk

fn titled(number: Int) -> Charter { changed(short_way, it => it.terms.title = "Work {number}") }

fn filled(count: Int) -> Map<Text, Entry> {
  var register = Map<Text, Entry>()
  for n in 1..=count { expect enter(edit register, titled(n)) == :added("P{n}") }

  register
}

test "twenty are kept, another is refused, and one that's kept can still be found" {
  var register = filled(20)
  expect enter(edit register, titled(21)) == :full
  turned = changed(titled(7), it => it.chiefs_plan = backward(it.chiefs_plan))
  expect enter(edit register, turned) == :known("P7") and register == filled(20)
}

test "a commission takes the lowest free number" {
  var register = filled(12)
  for n in [10, 2] { expect apply(edit register, "P{n}", titled(n), :withdraw) }
  for n in [2, 10, 13] {
    expect enter(edit register, titled(100 + n)) == :added("P{n}")
  }
}

const plain = Work { spans: [400], scratched: 379, specks: 1, honour: :sound }

test "nothing that was meant for a withdrawn commission reaches the next with its number" {
  var register = filled(1)
  commission = clerk.write_out("P1", short_way.terms, short_way.chiefs_plan)
  deed = each(Deed.put(commission, short_way.chiefs_plan, :draw), :record(plain), :withdraw)
  expect not apply(edit register, "P1", titled(2), deed) and register == filled(1)
  expect apply(edit register, "P1", titled(1), deed) and register != filled(1)
}

test "an issued commission keeps its best plaque" {
  var register = filled(1)
  for scratched in [379, 364, 370] {
    expect apply(edit register, "P1", titled(1), :record(Work { ..plain, scratched }))
  }

  expect register["P1"].plaque?.scratched == 364
}
