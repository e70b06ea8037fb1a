import /src/deal { Animal }
import ./listener { Listener, loss_limit }

test "Hodan and Warsame say what they judge by" {
  var listener = Listener(story)
  listener.demand(
    :seller,
    "N dollars for my milk camel, today. And she doesn't leave my yard until day N.",
    n => Deal { paid_today: n[0] }.with_sale(:seller, :milk_camel, Sale { count: 1, day: n[1] }),
  )
  listener.reason(
    :seller,
    "she comes for them on day N. Until then they and I get through N litres a day.",
    n => Need { count: :milk, at_least: n[1], first: 0, last: n[0] - 1 },
  )
  listener.reason(:seller, "unless $N is paid by day N", n => Need {
    count: :cash,
    at_least: n[0],
    first: n[1],
    last: 90,
  })

  listener.reason(:seller, "if I'm more than $N short", n => loss_limit(n[0]))

  listener.demand(
    :buyer,
    "N dollars, not one more. And I lead her away today.",
    n => Deal { paid_today: n[0] }.with_sale(:seller, :milk_camel, Sale { count: 1 }),
  )
  listener.reason(
    :buyer,
    "We marry on day N, if I come to her father with a she-camel. My own, not borrowed",
    n => Need { count: :she_camels, at_least: 1, first: n[0], last: 90 },
  )
  listener.reason(:buyer, "I have to keep $N back for the cook on day N", n => Need {
    count: :cash,
    at_least: n[0],
    first: n[1],
    last: 90,
  })

  listener.reason(:buyer, "what she's worth ... and $N over if I must", n => loss_limit(n[0]))

  means = story.means
  listener.remark(
    "Subax is worth ${Animal.milk_camel.worth}, and I said {hodan.stated_terms.paid_today}"
  )
  listener.remark("Only Subax")
  expect means.seller == Stock { milk_camels: 1 }
  listener.remark("with {means.buyer.goats} goats and a speech")
  expect means.buyer == Stock { goats: means.buyer.goats }
  listener.remark("Goats, all in milk, and worth ${Animal.goat.worth} each")
  listener.remark("My goats give a litre a day each")
  expect Animal.goat.litres == 1
  listener.remark("I have a little more than I offered")
  expect means.cash > warsame.stated_terms.paid_today
  listener.remark("I've ${means.savings} more coming on day {means.savings_day}")
  listener.finish()
}
