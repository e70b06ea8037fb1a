import ./draft { morning_count, plot_of }
import ./plot { Plot }
import ./tales

// Says whether the plot has a deal that's known to suit both without the device.
fn can_do_without(plot: Plot, device: Device) -> Bool {
  var unvouched = plot.solution
  unvouched.seller.vouches = false
  [plot.solution, unvouched].any(deal => {
    not device.is_in(deal)
      and plot.facts.means.overreach(deal) is none
      and Side.all.all(side => plot.facts.suits(side, deal))
  })
}

test "each device is essential in at least 50 mornings, and in at most 500" {
  device = each(Device.all)
  plots = List.filled_by(morning_count, index => plot_of(index + 1))
  expect plots.count(plot => device.is_forced_by(plot.facts)) >= 50
  expect plots.count(plot => not can_do_without(plot, device)) <= 500
}

// Rule 13: Jama's mother is said to ride home in the cab, whatever the deal.
test "the second tale can't be settled without a lift" {
  expect Device.lift.is_forced_by(tales.all[1].facts())
}

test "each device is found in just the tales' solutions that have it" {
  expect tales.all.map(tale => Device.all.filter(device => device.is_in(tale.solution))) == [
    [:buyers_animal],
    [:lift, :vouching, :advance],
    [:lent_animal, :later_payment, :vouching, :guarantee],
    [:lent_animal, :later_payment, :vouching, :advance],
  ]
}
