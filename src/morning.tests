// There are only 999 mornings, so each test tries them all.
import ./deal { Sale }
import ./device { Device }
import ./draft { morning_count }
import ./mornings/proofreader { belongings, slips }
import ./player { between, read_stock, shape_of }
import ./talk { can_be_asked }
import ./words { is_among, mention, split }

pub fn every_morning() -> List<Tale> { List.filled_by(morning_count, index => tale_of(index + 1)) }

test "a morning has its number in its title, and just its plot's needs, belongings and terms" {
  for index, tale in every_morning() {
    plot = plot_of(index + 1)
    expect tale.title.starts_with("Morning {index + 1}: ")
    expect tale.facts() == plot.facts and tale.fortunes == plot.fortunes()
    expect Side.all.all(side => tale.trader(side).stated_terms == plot.stated_terms(side))
  }
}

test "every trader both sells and buys, and every story is told" {
  mornings = every_morning()
  for person in people.all {
    expect Side.all.all(side => mornings.any(tale => tale.trader(side).name == person.name))
  }

  told = mornings.flat_map(tale => tale.seller.concerns + tale.buyer.concerns)
  expect Set.of(told.map(concern => concern.hint)).size == stories.size
}

test "no trader, story or cue comes twice in a morning, and every cue is understood" {
  for tale in every_morning() {
    cues = (tale.seller.concerns + tale.buyer.concerns).flat_map(concern => concern.cues)
    expect tale.seller.name != tale.buyer.name and Set.of(cues).size == cues.size
    expect Side.all.all(side => can_be_asked(tale, side))
  }
}

test "exactly one need is private, and the other trader's gossip points to it" {
  for tale in every_morning() {
    for side in Side.all {
      [secret] = tale.trader(side).concerns.filter(concern => concern.is_private)
        else panic("one need is private")
      gossip = tale.trader(side.other()).gossip
      expect gossip.count("[") == 1 and between(gossip, "[", "]") == secret.cues[0]
    }
  }
}

test "every topic has either concerns or one answer" {
  for trader in every_morning().flat_map(tale => [tale.seller, tale.buyer]) {
    for topic in Topic.all {
      has_concern = trader.concerns.any(concern => concern.topics.has(topic))
      expect trader.answers.count(answer => answer.0 == topic) == if has_concern { 0 } else { 1 }
    }
  }
}

test "the advice names each device that the solution needs, and no other, with no sum or day" {
  for index, tale in every_morning() {
    deal = plot_of(index + 1).solution
    expect slips(tale.advice, "day days today tomorrow rains") == []
    for (device, words) in [
      (Device.lent_animal, "lose nothing"),
      (Device.buyers_animal, "{tale.buyer.name} has more than money"),
      (Device.later_payment, "can wait"),
      (Device.lift, "lorry"),
      (Device.advance, "your own purse"),
      (Device.guarantee, "guarantee"),
    ] {
      expect tale.advice.contains(words) == device.is_in(deal)
    }

    expect tale.advice.contains("vouch") == Device.vouching.is_forced_by(tale.facts())
    for side in Side.all {
      (name, pledge) = (tale.trader(side).name, deal.pledge(side))
      expect tale.advice.contains("{name}'s lorry") == pledge.gives_lift
      for kind in Animal.all {
        count = pledge.lot(kind).loan.count
        expect tale.advice.contains("{name} can lend a {kind.noun},") == (count == 1)
        expect tale.advice.contains("{name} can lend {kind.noun}s,") == (count > 1)
      }
    }
  }
}

// Returns the animals in words such as "a milk camel and 4 goats", as a sale on this day.
fn read_sale(text: Str, day: Int) -> Pledge {
  stock = read_stock(" {text}".replace(" a ", " 1 ").trim())
  var pledge = Pledge {}
  for kind in Animal.all {
    if stock.count(kind) > 0 {
      pledge.lots[Int(kind)].sale = Sale { count: stock.count(kind), day }
    }
  }

  pledge
}

fn read_asking(demand: Str) -> Deal {
  (price, extras) = between(demand, "I want ", " from ").replace(" and ", ", ").cut_text(", ")
  ("$ N", [paid_today]) = shape_of(price) else panic("no price in: {demand}")
  ("on day N", [day]) =
    shape_of(between(demand, " can collect ", ".")) else panic("no day in: {demand}")
  Deal {
    seller: read_sale(between(demand, " today, for ", "."), day),
    buyer: read_sale(extras else "nothing", 0),
    paid_today,
  }
}

fn read_offering(demand: Str) -> Deal {
  var deal = match shape_of(between(demand, "I'll pay ", ", for ")) {
    ("$ N on day N", [paid_today, 0]) => Deal { paid_today }
    ("$ N on day N and $ N on day N", [paid_today, 0, paid_later, due]) => Deal {
      paid_today,
      paid_later,
      due,
    }
    else => panic("no price in: {demand}")
  }

  expect demand.contains(" I take delivery today")
  deal.seller = read_sale(between(between(demand, "I'll pay ", "."), ", for ", "."), 0)
  deal.seller.vouches = demand.contains(" vouches for what ")
  deal
}

// Rule 14, as are the next few. The traders' fixed lines have no numbers, as their own tests show.
test "each demand says just the stated terms" {
  for tale in every_morning() {
    expect read_asking(tale.seller.demand) == tale.seller.stated_terms
    expect read_offering(tale.buyer.demand) == tale.buyer.stated_terms
  }
}

// Returns the phrases in which a reason has to give the need, with the numbers in each.
fn figures_of(need: Need) -> List<(Text, List<Int>)> {
  days: (Text, List<Int>) = ("from day N through day N", [need.first, need.last])
  day: (Text, List<Int>) = ("on day N", [need.first])
  match need.count {
    :milk => [("N litre a day", [need.at_least]), days]
    :loads => [("N load", [need.at_least]), days]
    :she_camels => [("own N she camel", [need.at_least]), day]
    :vouched_camels => [("N camel vouched for", [need.at_least]), day]
    :cash | :sure_cash => [("$ N", [need.at_least]), day]
    :unborrowed_cash => [("$ N", [need.at_least]), days]
    :gain if need.at_least == 0 => [("nothing", [])]
    :gain => [("$ N", [-need.at_least])]
  }
}

test "each reason gives its need's amount and days, and no other number" {
  for concern in every_morning().flat_map(tale => tale.seller.concerns + tale.buyer.concerns) {
    (shape, numbers) = shape_of(concern.reason)
    phrases = figures_of(concern.need).sorted_by(((phrase, _)) => shape.find_bytes(phrase) else -1)
    expect phrases.all(((phrase, _)) => shape.contains(phrase))
    expect numbers == phrases.flat_map(((_, figures)) => figures)

    // One day is enough for a need that lasts from then until the rains.
    expect concern.need.last == 90 or shape.contains("through day N")
  }
}

test "traders claim just the animals and the lorry that they have" {
  for tale in every_morning() {
    for side in Side.all {
      (trader, stock) = (tale.trader(side), tale.means.stock(side))
      for (topic, answer) in trader.answers {
        if topic == :herd {
          (before, after) = person_named(trader.name).herd.cut_text("<stock>")
          owned = answer.trim_prefix(before).trim_suffix(after else "")
          expect read_stock(owned.replace("no animals", "nothing")) == stock
        } else {
          claimed = slips(answer, belongings)
          expect claimed == if topic == :road and stock.has_lorry { ["lorry"] } else { [] }
        }
      }
    }
  }
}

fn person_named(name: Str) -> Person {
  people.all.first_where(person => person.name == name) else panic("nobody is called {name}")
}

test "he and she fit the trader who is spoken of, and no slot is left unfilled" {
  for tale in every_morning() {
    for side in Side.all {
      (trader, other) = (tale.trader(side), tale.trader(side.other()))
      is_woman = is_among(trader.name, "Khadra Sagal Zamzam Hibo Ubah Deeqa")
      wrong = if is_woman { "he him his" } else { "she her" }
      about = [other.demand, other.gossip, trader.without_deal]
        + trader.concerns.map(concern => concern.outcome)
      for line in about { expect not mention(split(line), "{wrong} <") }
      expect other.gossip.contains(trader.name) and trader.without_deal.contains(trader.name)
      for concern in trader.concerns { expect not "{concern.hint}{concern.reason}".contains("<") }
    }
  }
}
