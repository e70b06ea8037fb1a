import /src/deal { Animal }
import /src/needs { level }
import ./listener { Listener, loss_limit }

test "Sahra and Guled say what they judge by" {
  var listener = Listener(story)
  listener.demand(
    :seller,
    "N for a milk camel, all of it today. He collects her on day N.",
    n => Deal { paid_today: n[0] }.with_sale(:seller, :milk_camel, Sale { count: 1, day: n[1] }),
  )
  listener.reason(:seller, "N litres at their kitchen door, every dawn through day N", n => Need {
    count: :milk,
    at_least: n[0],
    first: 0,
    last: n[1],
  })

  listener.reason(
    :seller,
    "I've ordered another: $N on day N ... I count no promise unless somebody I can find stands",
    n => Need { count: :sure_cash, at_least: n[0], first: n[1], last: 90 },
  )
  listener.reason(:seller, "I can go $N under, no more", n => loss_limit(n[0]))

  listener.demand(
    :buyer,
    "I need her today. N: half now, and half on day N.",
    n => Deal { paid_today: n[0] / 2, paid_later: n[0] / 2, due: n[1] }.with_sale(
      :seller,
      :milk_camel,
      Sale { count: 1 },
    ),
  )
  listener.reason(:buyer, "N litres a day, starting tonight, and until the rains", n => Need {
    count: :milk,
    at_least: n[0],
    first: 0,
    last: 90,
  })

  listener.reason(
    :buyer,
    "he'll be walking by day N, and he wants to see her. It has to be one that's ours",
    n => Need { count: :she_camels, at_least: 1, first: n[0], last: 90 },
  )
  listener.reason(:buyer, "what a thing is worth, or $N over", n => loss_limit(n[0]))

  (means, hotel) = (story.means, sahra.concerns[0].need)
  listener.remark("Anything over the {hotel.at_least}, I can spare")
  listener.remark("The hotel got its {hotel.at_least} litres")
  listener.remark("She's a ${Animal.milk_camel.worth} camel")
  listener.remark("Day {sahra.stated_terms.seller.lot(:milk_camel).sale.day} is no use to me")
  listener.remark("{means.seller.milk_camels} camels, and {means.seller.goats} goats")
  expect means.seller == Stock { milk_camels: means.seller.milk_camels, goats: means.seller.goats }
  listener.remark("{level(means, Deal {}, :seller, :milk, 0)} litres a day, all told")
  listener.remark("Animals? We had")
  expect means.buyer == Stock {}
  listener.remark("I have ${means.cash}, and my turn")
  listener.remark("circle brings ${means.savings} on day {means.savings_day}")

  // These are long gone, and have no part in the deal.
  listener.remark("Three camels, on his word")
  listener.finish()
}
