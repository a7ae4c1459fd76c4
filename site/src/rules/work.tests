import ./commissions
import ./geometry { Spot }
import ./plan { Guide }

const plain = Work { spans: [], scratched: 800, specks: 2, honour: :sound }

expect plain.describe_spans() == "in no span whatever"
expect Work { ..plain, spans: [70] }.describe_spans() == "in one unbroken span"

expect Work { ..plain, spans: [70, 20, 50] }.describe_spans()
  == "in spans of 70, 20 and 50 millimetres"

test "only a better work takes a plaque's place" {
  expect Work { ..plain, scratched: 799 }.surpasses(plain)
  expect not plain.surpasses(plain) and not Work { ..plain, scratched: 801 }.surpasses(plain)
  borrowed = Work { ..plain, scratched: 740, honour: :borrowed }
  expect plain.surpasses(borrowed) and not borrowed.surpasses(plain)
}

test "frugality means using less scratch than the Chief" {
  chiefs = commissions.all[0].chiefs_plan
  expect honour_for(Plan { ..chiefs, specks: chiefs.specks.reversed() }, chiefs) == :borrowed
  expect honour_for(Plan { guides: [Guide(Spot(0, 0), Spot(740, 0))] }, chiefs) == :sound
  expect honour_for(Plan { guides: [Guide(Spot(0, 0), Spot(739, 0))] }, chiefs) == :frugal
}
