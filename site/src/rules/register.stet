// The issued commissions, by their numbers. Each is filed with its own plans and plaque, so that
// they go when it does, and can't pass to the next commission that takes its number.
import json { Json }
import ./charter { Charter }
import ./chest { Change, Chest }
import ./commission { Commission }
import ./plan { Plan }
import ./work { Work }

pub const numbers: List<Text> = List.filled_by(20, i => "P{i + 1}")

pub data Entry { charter: Charter, plans: Chest = Chest.empty(), plaque: Work? = none }
pub Entry is Json

pub type Receipt = added(Text) | known(Text) | full

// Files a commission under the lowest free number, unless that very one is here already.
pub fn enter(edit register: Map<Text, Entry>, charter: Charter) -> Receipt {
  spec before = old register
  spec is_new = every number in numbers {
    if before.get(number) is some(entry) { not entry.charter.is_same_as(charter) }
  }

  claim every number, entry in before { register.get(number) == entry }
  claim match result {
    :added(number) => is_new
      and register.size == before.size + 1
      and register.get(number) == Entry { charter }
      and any i in 0..numbers.size {
        numbers[i] == number
          and not before.has(number)
          and every j in 0..i { before.has(numbers[j]) }
      }
    :known(number) => identical(register, before)
      and numbers.has(number)
      and before.has(number)
      and before[number].charter.is_same_as(charter)
    :full => identical(register, before) and is_new and every it in numbers { before.has(it) }
  }

  for number in numbers {
    if register.get(number) is some(entry) and entry.charter.is_same_as(charter) {
      return :known(number)
    }
  }

  free = numbers.find_where(it => not register.has(it)) else return :full
  register[numbers[free]] = Entry { charter }
  :added(numbers[free])
}

pub type Deed = put(Commission, Plan, Change) | record(Work) | withdraw

// `meant` is the commission that a tab had in view. If another tab has withdrawn that since, and
// perhaps given its number to a new one, this does nothing and returns false.
pub fn apply(edit register: Map<Text, Entry>, number: Str, meant: Charter, deed: Deed) -> Bool {
  claim result == ((old register).get(number)?.charter == meant)
  claim if not result { identical(register, old register) }
  claim every other, entry in old register { other == number or register.get(other) == entry }
  claim if result { register.has(number) == (deed != :withdraw) }

  claim if result and deed is :record(finished) {
    register[number].plaque == finished.or_better((old register)[number].plaque)
  }

  // An issued commission never changes.
  claim every other, entry in register { (old register).get(other)?.charter == entry.charter }

  if register.get(number)?.charter != meant { return false }
  match deed {
    :put(commission, plan, change) => register[number].plans.put(commission, plan, change)
    :record(finished) => register[number].plaque = finished.or_better(register[number].plaque)
    :withdraw => _ = register.swap_remove(number)
  }

  true
}
