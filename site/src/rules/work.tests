import ./commissions
import ./geometry { Spot }
import ./plan { Guide }

const plain = Work { spans: [], scratched: 800, specks: 2, honour: :sound }

expect plain.describe_spans() == "in no span whatever"
expect Work { ..plain, spans: [70] }.describe_spans() == "in one unbroken span"

expect Work { ..plain, spans: [70, 20, 50] }.describe_spans()
  == "in spans of 70, 20 and 50 millimetres"

test "only a better work takes a plaque's place" {
  expect Work { ..plain, scratched: 799 }.surpasses(plain)
  expect not plain.surpasses(plain) and not Work { ..plain, scratched: 801 }.surpasses(plain)
  expect Work { ..plain, specks: 1 }.surpasses(plain)
  expect Work { ..plain, scratched: 799, specks: 3 }.surpasses(plain)
  expect not Work { ..plain, scratched: 801, specks: 1 }.surpasses(plain)
  borrowed = Work { ..plain, scratched: 740, honour: :borrowed }
  expect plain.surpasses(borrowed) and not borrowed.surpasses(plain)
}

test "frugality means using less scratch than the Chief" {
  chiefs = commissions.all[0].chiefs_plan
  expect honour_for(Plan { ..chiefs, specks: chiefs.specks.reversed() }, chiefs) == :borrowed
  expect honour_for(Plan { guides: [Guide(Spot(0, 0), Spot(740, 0))] }, chiefs) == :sound
  expect honour_for(Plan { guides: [Guide(Spot(0, 0), Spot(739, 0))] }, chiefs) == :frugal
}

test "a plaque with no plan takes the first that's within its cost, and keeps its words" {
  (first, second) = (Plan { specks: [Spot(1, 1)] }, Plan { specks: [Spot(2, 2)] })
  dearer = each(Work { ..plain, scratched: 801 }, Work { ..plain, specks: 3 })
  expect Work { ..dearer, plan: first }.or_better(plain) == plain
  mended = Work { ..plain, spans: [70], plan: first }.or_better(plain)
  expect mended == Work { ..plain, plan: first }
  expect Work { ..plain, plan: second }.or_better(mended) == mended
  expect Work { ..plain, scratched: 799, plan: second }.or_better(mended).plan == second
}

test "a plaque that was saved before dares still reads" {
  expect json.decode<Work>(`{"spans":[],"scratched":800,"specks":2,"honour":"sound"}`) == plain
}
