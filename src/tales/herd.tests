import /src/deal { Animal }
import /src/needs { level }
import ./listener { Listener, loss_limit }

test "Dualeh and Ifrah say what they judge by" {
  var listener = Listener(story)
  listener.demand(
    :seller,
    "N young camels, for N dollars today and her pack camel. No milker is for sale.",
    n => Deal { paid_today: n[1] }
      .with_sale(:seller, :young_camel, Sale { count: n[0] })
      .with_sale(:buyer, :pack_camel, Sale { count: 1 }),
  )
  listener.reason(:seller, "something to ride, from tomorrow through day N", n => Need {
    count: :loads,
    at_least: 1,
    first: 1,
    last: n[0],
  })

  listener.reason(:seller, "They drink N litres a day", n => Need {
    count: :milk,
    at_least: n[0],
    first: 0,
    last: 90,
  })

  listener.reason(:seller, "He wants $N by day N", n => Need {
    count: :cash,
    at_least: n[0],
    first: n[1],
    last: 90,
  })

  listener.reason(:seller, "I can let $N fall from my sleeve", n => loss_limit(n[0]))

  listener.demand(
    :buyer,
    "N milk camels, today. I'll pay $N now and $N on day N. My pack camel stays with me.",
    n => Deal { paid_today: n[1], paid_later: n[2], due: n[3] }.with_sale(
      :seller,
      :milk_camel,
      Sale { count: n[0] },
    ),
  )
  listener.reason(:buyer, "N litres a day, from now until the rains", n => Need {
    count: :milk,
    at_least: n[0],
    first: 0,
    last: 90,
  })

  listener.reason(
    :buyer,
    "until day N. From then on we follow the water, with the whole house on his back",
    n => Need { count: :loads, at_least: 1, first: n[0], last: 90 },
  )
  listener.reason(:buyer, "by the rains ... N she-camels of my own make a herd", n => Need {
    count: :she_camels,
    at_least: n[0],
    first: 90,
    last: 90,
  })

  listener.reason(:buyer, "its worth in animals, to within $N", n => loss_limit(n[0]))

  (means, herd) = (story.means, story.means.seller)
  listener.remark("her pack camel is idle until day {ifrah.concerns[1].need.first}")
  listener.remark("One camel isn't a herd. It has to be {ifrah.concerns[2].need.at_least}")
  listener.remark("what {ifrah.stated_terms.seller.lot(:milk_camel).sale.count} milkers cost")
  listener.remark("A young camel is ${Animal.young_camel.worth}")
  listener.remark("I have {level(means, Deal {}, :seller, :milk, 0)}, it's true")
  listener.remark("{herd.milk_camels} milkers, {herd.young_camels} young ones")
  expect herd.pack_camels == 0 and not herd.has_lorry
  listener.remark("beside {means.buyer.pack_camels} thin pack camel")
  expect means.buyer == Stock { pack_camels: means.buyer.pack_camels }
  listener.remark("gave me ${means.cash}, and owes ${means.savings} on day {means.savings_day}")
  listener.finish()
}
