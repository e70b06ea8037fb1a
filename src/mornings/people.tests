import /src/tales
import ./proofreader { belongings, pronouns, slips }

fn speeches(person: Person) -> List<Text> {
  [
    person.demand,
    person.over_tea,
    person.assent,
    person.gossip,
    person.herd,
    person.family,
    person.milk,
    person.road,
    person.trust,
  ]
}

test "there are twelve new traders, and no two share a name or a line" {
  expect all.size >= 12
  names =
    all.map(person => person.name) + tales.all.flat_map(tale => [tale.seller.name, tale.buyer.name])
  lines = all.flat_map(person => speeches(person) + [person.look])
  expect Set.of(names).size == names.size and Set.of(lines).size == lines.size
}

test "nothing that a trader always says could be untrue of a morning" {
  person = all[each(0..all.size)]
  for line in speeches(person) { expect slips(line, "{belongings} {pronouns}") == [] }
  others = if person.gender == :woman { "he him his man" } else { "she her woman" }
  expect slips(person.look, "{belongings} {others}") == []
  expect person.demand.contains("<terms>") and person.herd.contains("<stock>")
  expect person.gossip.contains("<name>")
}

test "a person's name and pronouns go into their slots" {
  line = "<name>? <He> has <his> reasons. <His> aunt told <him> that <he> must."
  expect all[0].fill(line) == "Khadra? She has her reasons. Her aunt told her that she must."
  expect all[1].fill(line) == "Bashir? He has his reasons. His aunt told him that he must."
}
