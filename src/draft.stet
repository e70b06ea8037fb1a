// Makes up the plot of a numbered morning. A draft starts from a deal, and gives the traders needs
// and belongings that call for it. Drafts are thrown away until one is fair.
import random
import ./bargain { Facts }
import ./deal { Animal, Day, Deal, Dollars, Head, Loan, Sale, Side, last_day }
import ./fortune { delay }
import ./means { Means, Stock }
import ./needs { Count, Need, gain, level, shortfall }
import ./plot { Plot }

pub const morning_count = 999

pub type MorningNumber = Int where 1 <= it <= morning_count

// Any change to what's drawn in this module, or to its order, changes what each number gives.
pub fn plot_of(number: MorningNumber) -> Plot uses nothing {
  claim result.is_fair()

  var rng = random.new(number)
  loop {
    plot = draft_plot(random.new(rng.next())) else continue
    if Side.all.all(side => has_few_needs(plot.facts.needs(side))) and plot.is_fair() {
      return plot
    }
  }
}

// A trader has a limit on loss, and at most three other needs, all of different kinds.
fn has_few_needs(needs: [Need]) -> Bool {
  needs.size <= 4 and Set.of(needs.map(need => need.count)).size == needs.size
}

type Draft {
  rng: random.Rng,
  plot: Plot,
  goods: Animal = :milk_camel,  // What the seller came to sell.
  count: Head = 1,
  wanted_on: Day = 0,  // The first day that the buyer needs the goods.
}

const blank = Plot {
  facts: Facts {
    means: Means {
      seller: Stock {},
      buyer: Stock {},
      cash: 0,
      savings: 0,
      savings_day: 0,
      purse: 0,
    },
    seller_needs: [],
    buyer_needs: [],
  },
  seller_terms: Deal {},
  buyer_terms: Deal {},
  solution: Deal {},
}

// Returns none if the buyer has no use for the goods, or there's too little to be paid in money.
fn draft_plot(take rng: random.Rng) -> Plot? {
  var draft = Draft { rng, plot: blank }
  draft.choose_goods()
  draft.tangle_milk()
  draft.tangle_carriage()
  draft.add_barter()
  if not draft.want_goods() { return none }
  draft.add_vouching()
  draft.add_spares()

  (seller_limit, buyer_limit) = (draft.tens(0, 100), draft.tens(0, 100))
  price = gain(draft.plot.solution, :buyer) + draft.tens(-seller_limit, buyer_limit)
  if price < 250 { return none }
  kept = draft.arrange_money(price)
  draft.state_prices(seller_limit, buyer_limit, kept)
  draft.need(:seller, :gain, -seller_limit, last_day)
  draft.need(:buyer, :gain, -buyer_limit, last_day)
  draft.plot
}

// `below` is the draw that's promised to stay the same in later releases of Stet.
fn Draft.roll(edit self, low: Int, high: Int) -> Int { low + @rng.below(high - low + 1) }

fn Draft.tens(edit self, low: Int, high: Int) -> Int { 10 * @roll(low / 10, high / 10) }

fn Draft.one_in(edit self, tries: Int) -> Bool { @rng.below(tries) == 0 }

fn Draft.own(edit self, side: Side, animal: Animal, count: Head) {
  edit stock = @plot.facts.means.stock(side)
  match animal {
    :milk_camel => stock.milk_camels += count
    :young_camel => stock.young_camels += count
    :pack_camel => stock.pack_camels += count
    :goat => stock.goats += count
  }
}

fn Draft.need(
  edit self,
  side: Side,
  count: Count,
  at_least: Int,
  first: Day,
  last: Day = last_day,
) {
  @plot.facts.needs(side).push(Need { count, at_least, first, last })
}

// The trader needs all that the solution leaves them, but for a litre of milk against a dry season.
fn Draft.rely_on(edit self, side: Side, count: Count, first: Day, last: Day = last_day) {
  had = level(@plot.facts.means, @plot.solution, side, count, first)
  @need(side, count, if count == :milk { had - 1 } else { had }, first, last)
}

// A trader who could do with a loan, or a lift, asks for the animals outright.
fn Draft.demand(edit self, side: Side, animal: Animal, count: Head) {
  @plot.stated_terms(side).pledge(side.other()).lots[Int(animal)].sale = Sale { count }
}

fn Draft.lend(edit self, giver: Side, animal: Animal, count: Head, last: Day) {
  @plot.solution = @plot.solution.with_loan(giver, animal, Loan { count, last })
}

fn Draft.sell(edit self, giver: Side, animal: Animal, count: Head, day: Day = 0) {
  @plot.solution = @plot.solution.with_sale(giver, animal, Sale { count, day })
}

fn Draft.give_lift(edit self, driver: Side) {
  @plot.facts.means.stock(driver).has_lorry = true
  @plot.solution.pledge(driver).gives_lift = true
}

// The seller's stated terms hold back the goods until the day after this one.
fn Draft.hold_back(edit self, last: Day) {
  @plot.seller_terms.seller.lots[Int(@goods)].sale.day = last + 1
}

fn Draft.choose_goods(edit self) {
  @goods = [Animal.milk_camel, Animal.young_camel, Animal.pack_camel][@roll(0, 2)]
  (@count, @wanted_on) = match @goods {
    :young_camel => (@roll(1, 3), @roll(10, 80))
    :pack_camel => (@roll(1, 2), @roll(2, 12))
    :milk_camel | :goat => (1, @roll(5, 45))
  }

  @own(:seller, @goods, @count + @roll(0, 2))
  @sell(:seller, @goods, @count)
  @plot.seller_terms = @plot.solution
  @plot.buyer_terms = @plot.solution
}

// Gives the buyer a need for the goods, and returns false if what they have would meet it.
fn Draft.want_goods(edit self) -> Bool {
  is_for_milk = @one_in(3)
  count: Count = match @goods {
    :pack_camel => :loads
    :milk_camel if is_for_milk => :milk
    else => :she_camels
  }

  @rely_on(:buyer, count, @wanted_on)
  want = @plot.facts.buyer_needs.last() else panic("the need was just added")
  shortfall(@plot.facts.means, Deal {}, :buyer, want) is not none
}

fn Draft.tangle_milk(edit self) {
  match (@goods == :milk_camel, @roll(1, 14)) {
    (true, 1..=3) => @replace_milk_with_goats()
    (true, 4..=9) => @lend_goats_until_handover()
    (false, 1) => @lend_milkers(:buyer)
    (false, 2) => @lend_milkers(:seller)
    else => {}
  }
}

// The seller lives on the camel's milk until after the buyer wants her, and the buyer has goats.
fn Draft.replace_milk_with_goats(edit self) {
  (goats, last) = (@roll(3, 6), @wanted_on + @roll(5, 30))
  @own(:buyer, :goat, goats + @roll(0, 4))
  if @one_in(4) { @lend(:buyer, :goat, goats, last) } else { @sell(:buyer, :goat, goats) }
  @rely_on(:seller, :milk, 0, last)
  @hold_back(last)
}

// The seller can't spare the camel yet, and the buyer needs a little milk at once.
fn Draft.lend_goats_until_handover(edit self) {
  (goats, last) = (@roll(3, 4), @wanted_on - @roll(1, 3))
  @own(:seller, :goat, goats + @roll(0, 2))
  @sell(:seller, @goods, @count, last + 1)
  @lend(:seller, :goat, goats, last)
  @rely_on(:seller, :milk, 0, last)
  @rely_on(:buyer, :milk, 0)
  @hold_back(last)
}

// One trader needs milk, and the other has milkers, which they may need themselves later on.
fn Draft.lend_milkers(edit self, giver: Side) {
  (animal, count) = if @one_in(3) { (Animal.milk_camel, 1) } else { (Animal.goat, @roll(3, 7)) }
  last: Day = if @one_in(3) { last_day } else { @roll(15, 60) }
  @own(giver, animal, count + @roll(0, 1))
  @lend(giver, animal, count, last)
  @rely_on(giver.other(), :milk, 0, last)
  if last < last_day { @rely_on(giver, :milk, last + @roll(1, 10)) }
  @demand(giver.other(), animal, count)
}

fn Draft.tangle_carriage(edit self) {
  match (@goods == :pack_camel, @roll(1, 10)) {
    (true, 1..=3) => @replace_camels_with_lorry()
    (false, 1) => @carry_home(:buyer)
    (false, 2..=3) => @carry_home(:seller)
    else => {}
  }
}

// The seller needs every pack camel for a trip that outlasts the buyer's patience.
fn Draft.replace_camels_with_lorry(edit self) {
  last = @wanted_on + @roll(1, 10)
  @need(:seller, :loads, @plot.facts.means.seller.pack_camels, 1, last)
  @give_lift(:buyer)
  @hold_back(last)
}

// One trader has a trip to make, and the other has pack camels that are needed for the season's
// work. That begins either after the trip, or so soon that it takes a lorry.
fn Draft.carry_home(edit self, giver: Side) {
  (loads, last) = (@roll(1, 2), @roll(4, 16))
  @own(giver, :pack_camel, loads)
  @need(giver.other(), :loads, loads, 1, last)
  @demand(giver.other(), :pack_camel, loads)
  if @roll(1, 5) <= 3 {
    @need(giver, :loads, loads, @roll(2, last))
    @give_lift(giver)
  } else {
    @need(giver, :loads, loads, last + @roll(1, 20))
    @lend(giver, :pack_camel, loads, last)
  }
}

// The buyer pays partly in animals, for want of money or because the seller needs one.
fn Draft.add_barter(edit self) {
  match @roll(1, 12) {
    1..=2 if @goods != :young_camel => {
      @own(:buyer, :young_camel, @roll(1, 2))
      @sell(:buyer, :young_camel, 1)
      @rely_on(:seller, :she_camels, @roll(20, 80))
      @demand(:seller, :young_camel, 1)
    }
    3 if not @anyone_needs(:milk) => {
      goats = @roll(4, 8)
      @own(:buyer, :goat, goats + @roll(0, 2))
      @sell(:buyer, :goat, goats)
    }
    else => {}
  }
}

fn Draft.anyone_needs(self, count: Count) -> Bool {
  Side.all.any(side => @plot.facts.needs(side).any(need => need.count == count))
}

// Vouching guards against the cough, so the solution has it whenever there's a camel to spare.
fn Draft.add_vouching(edit self) {
  if @plot.facts.means.seller.count(@goods) == @count { return }
  @plot.solution.seller.vouches = true
  if @one_in(3) {
    @need(:buyer, :vouched_camels, @count, @wanted_on)
    @plot.buyer_terms.seller.vouches = true
  }
}

// Adds belongings that the solution leaves alone, so that having a thing doesn't give it away.
fn Draft.add_spares(edit self) {
  for side in Side.all {
    if @one_in(4) and not @anyone_needs(:milk) { @own(side, :goat, @roll(2, 5)) }

    // A lift is one trip, and mustn't be able to do a season's work.
    has_work =
      @plot.facts.needs(side.other()).any(need => need.count == :loads and need.last == last_day)
    if @one_in(5) and not has_work { @plot.facts.means.stock(side).has_lorry = true }
  }
}

// How the buyer finds the price, and what the seller needs of it.
type Payment =
  | ready      // It's all in hand.
  | borrowed   // The seller needs more than is in hand, before the savings come.
  | deferred   // The seller can wait for the savings, and the broker's purse is too small to lend.
  | secured    // The seller can wait, but only if the rest is guaranteed.
  | debt_free  // The same, and the buyer has to keep cash that isn't borrowed.

const payments: List<Payment> = [
  :ready,
  :ready,
  :ready,
  :borrowed,
  :borrowed,
  :deferred,
  :deferred,
  :secured,
  :debt_free,
]

// Gives out the money and the needs for it, and returns how much the buyer has to keep back.
fn Draft.arrange_money(edit self, price: Dollars) -> Dollars {
  payment = payments[@roll(0, payments.size - 1)]
  savings_day = @roll(20, 60)
  kept = if payment == :debt_free or @one_in(3) { @tens(50, 200) } else { 0 }
  if kept > 0 {
    count: Count = if payment == :debt_free { :unborrowed_cash } else { :cash }
    @need(:buyer, count, kept, @roll(3, savings_day - 1))
  }

  // The buyer's savings cover this much of the price.
  short = if payment == :ready { 0 } else { @tens(price / 4, price / 2) }
  @plot.facts.means.cash = price - short + kept + @tens(0, 20)
  @plot.facts.means.savings_day = savings_day
  @pay(payment, price, short)
  kept
}

fn Draft.pay(edit self, payment: Payment, price: Dollars, short: Dollars) {
  savings_day = @plot.facts.means.savings_day
  @plot.facts.means.savings = short + @tens(30, 80)
  @plot.facts.means.purse = match payment {
    :ready => @tens(100, 500)
    :deferred => @tens(20, short / 2)
    :borrowed | :secured | :debt_free => short + @tens(0, 150)
  }

  deal = @plot.solution
  needed = price - @tens(0, price / 10)
  if payment is :ready | :borrowed {
    @plot.solution = Deal { ..deal, paid_today: price, advance: short }
    @need(:seller, :cash, needed, @roll(3, savings_day - 1))
    return
  }

  // A payment that isn't guaranteed falls due after the savings come, even if they're late.
  is_guaranteed = payment != :deferred
  due = savings_day + @roll(0, 5) + if is_guaranteed { 0 } else { delay }
  @plot.solution = Deal { ..deal, paid_today: price - short, paid_later: short, due, is_guaranteed }
  @need(:seller, if is_guaranteed { :sure_cash } else { :cash }, needed, due + @roll(0, 4))
}

// Each trader names a price that's past the other's limit. The buyer's is one that they could pay.
fn Draft.state_prices(edit self, seller_limit: Dollars, buyer_limit: Dollars, kept: Dollars) {
  (worth, means) = (@count * @goods.worth, @plot.facts.means)
  asked = (worth + buyer_limit + @tens(20, worth / 4)).round_up(50)
  offered = min(worth - seller_limit - @tens(20, worth / 4), means.cash + means.savings - kept)
  today = min(offered, means.cash - kept)
  @plot.seller_terms.paid_today = asked
  @plot.buyer_terms.paid_today = today
  if offered > today {
    @plot.buyer_terms.paid_later = offered - today
    @plot.buyer_terms.due = means.savings_day
  }
}
