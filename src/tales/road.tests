import /src/deal { Animal }
import ./listener { Listener, loss_limit }

test "Jama and Amina say what they judge by" {
  var listener = Listener(story)
  listener.demand(
    :seller,
    "N dollars for a pack camel, today. She can send for him on day N.",
    n => Deal { paid_today: n[0] }.with_sale(:seller, :pack_camel, Sale { count: 1, day: n[1] }),
  )
  listener.reason(
    :seller,
    "N camel for her and N for the season's sorghum, from tomorrow through day N",
    n => Need { count: :loads, at_least: n[0] + n[1], first: 1, last: n[2] },
  )
  listener.reason(:seller, "The mason comes on day N and wants $N in his hand", n => Need {
    count: :cash,
    at_least: n[1],
    first: n[0],
    last: 90,
  })

  listener.reason(:seller, "They'd forgive me $N", n => loss_limit(n[0]))

  listener.demand(
    :buyer,
    "N, and I take him today. And the man swears to the beast",
    n => Deal { seller: Pledge { vouches: true }, paid_today: n[0] }.with_sale(
      :seller,
      :pack_camel,
      Sale { count: 1 },
    ),
  )
  listener.reason(
    :buyer,
    "off the cliffs on day N, and go on until the rains ... Without a camel on it every day",
    n => Need { count: :loads, at_least: 1, first: n[0], last: 90 },
  )

  // She names no day for this, and means the day that the camel starts work.
  listener.reason(:buyer, "the camel is my own, and the seller vouches for him", _ => Need {
    count: :vouched_camels,
    at_least: 1,
    first: amina.concerns[0].need.first,
    last: 90,
  })

  listener.reason(:buyer, "I can explain $N over", n => loss_limit(n[0]))

  (means, asked) = (story.means, jama.stated_terms)
  listener.remark("another way to move {jama.concerns[0].need.at_least} loads")
  listener.remark("A pack camel is ${Animal.pack_camel.worth}")
  listener.remark("she knows that one costs ${Animal.pack_camel.worth}")
  listener.remark("I asked for {asked.paid_today} because")
  listener.remark("Day {asked.seller.lot(:pack_camel).sale.day}! Does he think")
  listener.remark("{means.seller.pack_camels} camels came to town")
  listener.remark("{means.seller.pack_camels} geldings")
  expect means.seller == Stock { pack_camels: means.seller.pack_camels }
  listener.remark("I don't keep animals. I keep a lorry")
  expect means.buyer == Stock { has_lorry: true }
  listener.remark("{means.cash} is what's in my bag")
  listener.remark("There's ${means.savings} more coming from her on day {means.savings_day}")
  listener.finish()
}
