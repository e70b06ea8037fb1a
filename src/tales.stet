// Every tale, from the easiest to the hardest, and the proof that each is a fair puzzle.
import ./deal { Deal, Pledge, Side }
import ./means { is_backed }
import ./needs { is_as_good, is_met }
import ./tale { Tale }
import ./talk { can_be_asked }
import ./tales/herd
import ./tales/road
import ./tales/taxi
import ./tales/wedding

pub const all: List<Tale> = [wedding.story, road.story, taxi.story, herd.story]

// Says whether the deal gives this trader all that they asked for, or better.
spec fn meets_stated_terms(tale: Tale, side: Side, deal: Deal) -> Bool {
  is_as_good(side, deal, tale.trader(side).stated_terms)
}

spec fn meets_needs(tale: Tale, side: Side, deal: Deal) -> Bool {
  every concern in tale.trader(side).concerns { is_met(tale.means, deal, side, concern.need) }
}

// Rule 6: no deal meets both traders' stated terms.
pub proof fn stated_terms_clash(deal: Deal) {
  // Without this, the next claim would hold if no deal counted as meeting anyone's terms.
  claim every tale in all {
    meets_stated_terms(tale, :seller, tale.seller.stated_terms)
      and meets_stated_terms(tale, :buyer, tale.buyer.stated_terms)
  }

  claim every tale in all {
    not (meets_stated_terms(tale, :seller, deal) and meets_stated_terms(tale, :buyer, deal))
  }
}

// The harm would be a tale that can be won without listening, by giving in to one side.
pub proof fn giving_in_settles_no_tale(side: Side, deal: Deal) {
  claim every tale in all {
    if meets_stated_terms(tale, side, deal) { not meets_needs(tale, side.other(), deal) }
  }
}

// Nor can one be won by haggling, whatever is sold, for whatever sums and on whatever days.
pub proof fn selling_for_money_settles_no_tale(deal: Deal) {
  require deal.buyer == Pledge {}, not deal.seller.gives_lift
  require every lot in deal.seller.lots { lot.loan.count == 0 }

  claim every tale in all {
    if is_backed(tale.means, deal) {
      not (meets_needs(tale, :seller, deal) and meets_needs(tale, :buyer, deal))
    }
  }
}

// Says whether the deal can be kept, suits both traders and hurts neither in any season.
fn settles(deal: Deal, tale: Tale) -> Bool {
  facts = tale.facts()
  tale.means.overreach(deal) is none and Side.all.all(side => {
    facts.suits(side, deal)
      and tale.fortunes.all(fortune => fortune.luck(facts, deal, side) != :hurt)
  })
}

// Rule 6: there's always a deal that suits both. The build works this out.
const can_settle_every_tale = all.all(tale => settles(tale.solution, tale))

claim can_settle_every_tale

// Rule 6: every need meets the condition under which `talk.uncovers` is proved to find it.
const can_ask_about_every_need = all.all(tale => Side.all.all(side => can_be_asked(tale, side)))

claim can_ask_about_every_need
