// Puts amounts, needs and belongings into words.
import ./deal { Animal, Day, Side, last_day }
import ./means { Means }
import ./needs { Count, Need }

pub fn dollars(amount: Int) -> Text { "${amount.with_commas()}" }

pub fn animals(count: Int, animal: Animal) -> Text {
  count.with_noun(animal.noun, "{animal.noun}s")
}

pub fn on_day(day: Day) -> Text {
  if day == 0 { "today" } else { "on day {day}" }
}

pub fn period(first: Day, last: Day) -> Text {
  start = if first == 0 { "today" } else { "day {first}" }
  if last == last_day { "from {start} until the rains" } else { "from {start} through day {last}" }
}

// Joins items as in "a, b and c".
pub fn listed(items: [Text]) -> Text {
  last = items.last() else return "nothing"
  if items.size == 1 { last } else { "{items[..items.size - 1].join(", ")} and {last}" }
}

pub fn amount(count: Count, level: Int) -> Text {
  match count {
    :milk if level == 0 => "no milk"
    :loads if level == 0 => "no carriage"
    :she_camels if level == 0 => "no she-camel"
    :vouched_camels if level == 0 => "no camel vouched for"
    :unborrowed_cash if level <= 0 => "no unborrowed cash"
    :milk => "{level.with_noun("litre", "litres")} of milk"
    :loads => "carriage for {level.with_noun("load", "loads")}"
    :she_camels => level.with_noun("she-camel", "she-camels")
    :vouched_camels => "{level.with_noun("camel", "camels")} vouched for"
    :cash | :gain => dollars(level)
    :sure_cash => "{dollars(level)} paid or guaranteed"
    :unborrowed_cash => "{dollars(level)} in unborrowed cash"
  }
}

// Finishes the sentence "Hodan needs ...".
pub fn need(need: Need) -> Text {
  enough = amount(need.count, need.at_least)
  match need.count {
    :milk => "{enough} a day {period(need.first, need.last)}"
    :loads | :unborrowed_cash => "{enough} {period(need.first, need.last)}"
    :she_camels => "to own {enough} on day {need.first}"
    :cash => "{enough} in hand on day {need.first}"
    :vouched_camels | :sure_cash => "{enough} by day {need.first}"
    :gain => "to lose no more than {dollars(-need.at_least)} at market prices"
  }
}

pub fn stock(means: Means, side: Side) -> Text {
  owned = means.stock(side)
  var items = Animal.all
    .filter(animal => owned.count(animal) > 0)
    .map(animal => animals(owned.count(animal), animal))
  if owned.has_lorry { items.push("a lorry") }
  listed(items)
}

pub fn buyer_money(means: Means) -> Text {
  "{dollars(means.cash)} in hand, and {dollars(means.savings)} more {on_day(means.savings_day)}"
}

expect listed(["a", "b", "c"]) == "a, b and c"

expect need(Need { count: :milk, at_least: 4, first: 0, last: 59 })
  == "4 litres of milk a day from today through day 59"

expect need(Need { count: :gain, at_least: -50, first: 90, last: 90 })
  == "to lose no more than $50 at market prices"
