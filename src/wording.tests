import ./player { read_need, read_stock }

type Amount = Int where 1 <= it <= 5000

test "a need's words give its amount and its days" (at_least: Amount, first: Day, last: Day) {
  for count in Count.all {
    meant = match count {
      :milk | :loads | :unborrowed_cash => Need { count, at_least, first, last }
      :she_camels | :vouched_camels | :cash | :sure_cash => Need {
        count,
        at_least,
        first,
        last: 90,
      }
      :gain => Need { count, at_least: -at_least, first: 90, last: 90 }
    }

    expect read_need(need(meant)) == meant
  }
}

test "a trader's belongings are listed in full, and are their own" (means: Means) {
  expect read_stock(stock(means, :seller)) == means.seller
  expect read_stock(stock(means, :buyer)) == means.buyer
}

test "one of a thing is singular, and none of it is said in words" {
  (count, none_of_it, one, two) = each(
    (Count.milk, "no milk", "1 litre of milk", "2 litres of milk"),
    (Count.loads, "no carriage", "carriage for 1 load", "carriage for 2 loads"),
    (Count.she_camels, "no she-camel", "1 she-camel", "2 she-camels"),
    (Count.vouched_camels, "no camel vouched for", "1 camel vouched for", "2 camels vouched for"),
    (Count.cash, "$0", "$1", "$2"),
    (Count.sure_cash, "$0 paid or guaranteed", "$1 paid or guaranteed", "$2 paid or guaranteed"),
    (Count.unborrowed_cash, "no unborrowed cash", "$1 in unborrowed cash", "$2 in unborrowed cash"),
  )
  expect [0, 1, 2].map(level => amount(count, level)) == [none_of_it, one, two]
}
