// There are only 999 mornings, so each test tries them all.
import ./device { Device }
import ./draft { morning_count }
import ./mornings/proofreader { slips }
import ./player { between }
import ./talk { can_be_asked }

fn every_morning() -> List<Tale> { List.filled_by(morning_count, index => tale_of(index + 1)) }

test "a morning has its number in its title, and just its plot's needs, belongings and terms" {
  for index, tale in every_morning() {
    plot = plot_of(index + 1)
    expect tale.title.starts_with("Morning {index + 1}: ")
    expect tale.facts() == plot.facts and tale.fortunes == plot.fortunes()
    expect Side.all.all(side => tale.trader(side).stated_terms == plot.stated_terms(side))
  }
}

test "every trader both sells and buys, and every story is told" {
  mornings = every_morning()
  for person in people.all {
    expect Side.all.all(side => mornings.any(tale => tale.trader(side).name == person.name))
  }

  told = mornings.flat_map(tale => tale.seller.concerns + tale.buyer.concerns)
  expect Set.of(told.map(concern => concern.hint)).size == stories.size
}

test "no trader, story or cue comes twice in a morning, and every cue is understood" {
  for tale in every_morning() {
    cues = (tale.seller.concerns + tale.buyer.concerns).flat_map(concern => concern.cues)
    expect tale.seller.name != tale.buyer.name and Set.of(cues).size == cues.size
    expect Side.all.all(side => can_be_asked(tale, side))
  }
}

test "exactly one need is private, and the other trader's gossip points to it" {
  for tale in every_morning() {
    for side in Side.all {
      [secret] = tale.trader(side).concerns.filter(concern => concern.is_private)
        else panic("one need is private")
      gossip = tale.trader(side.other()).gossip
      expect gossip.count("[") == 1 and between(gossip, "[", "]") == secret.cues[0]
    }
  }
}

test "every topic has either concerns or one answer" {
  for trader in every_morning().flat_map(tale => [tale.seller, tale.buyer]) {
    for topic in Topic.all {
      has_concern = trader.concerns.any(concern => concern.topics.has(topic))
      expect trader.answers.count(answer => answer.0 == topic) == if has_concern { 0 } else { 1 }
    }
  }
}

test "the advice names each device that the solution needs, and no other, with no sum or day" {
  for index, tale in every_morning() {
    deal = plot_of(index + 1).solution
    expect slips(tale.advice, "day days today tomorrow rains") == []
    for (device, words) in [
      (Device.lent_animal, "can lend a"),
      (Device.buyers_animal, "{tale.buyer.name} has more than money"),
      (Device.later_payment, "can wait"),
      (Device.lift, "lorry"),
      (Device.advance, "your own purse"),
      (Device.guarantee, "guarantee"),
    ] {
      expect tale.advice.contains(words) == device.is_in(deal)
    }

    expect tale.advice.contains("vouch") == Device.vouching.is_forced_by(tale.facts())
    for side in Side.all {
      (name, pledge) = (tale.trader(side).name, deal.pledge(side))
      expect tale.advice.contains("{name}'s lorry") == pledge.gives_lift
      for kind in Animal.all {
        expect tale.advice.contains("{name} can lend a {kind.noun}")
          == (pledge.lot(kind).loan.count > 0)
      }
    }
  }
}
