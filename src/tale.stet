// A tale is one morning at the market: two traders, what they need, and all that they can say.
import ./bargain { Facts }
import ./deal { Animal, Deal, Side }
import ./fortune { Fortune }
import ./means { Means }
import ./needs { Need }

// What anyone can be asked about. A question that touches on several is taken to be on the first.
pub type Topic = milk | time | money | trust | family | road | price | herd

// A need, and the story behind it.
pub data Concern {
  need: Need,
  purpose: Text,             // Follows the need in a sentence, as "for the twins" does.
  topics: List<Topic>,       // Questions on these lead to it.
  cues: List<Text>,          // So do these words. The hint has the first one in square brackets.
  is_private: Bool = false,  // The reason is only told to a broker with good manners.
  hint: Text,
  reason: Text,
  outcome: Text,  // What has come of it a season after a deal.
}

pub table Gender | he: Str | him: Str | his: Str {
  woman          | "she"   | "her"    | "her"
  man            | "he"    | "him"    | "his"
}

pub data Trader {
  name: Text,
  gender: Gender,
  look: Text,
  demand: Text,
  stated_terms: Deal,  // The demand, as a deal.
  over_tea: Text,
  assent: Text,  // What they say when they accept an offer.
  concerns: List<Concern>,
  answers: List<(Topic, Text)>,  // For the topics that lead to no concern.
  gossip: Text,                  // About the other trader. It has the cue of their private concern.
  without_deal: Text,            // How the season goes if there's no deal.
}

pub data Tale {
  title: Text,
  opening: Text,
  advice: Text,  // For a player who knows every need, and is still stuck.
  means: Means,
  fortunes: List<Fortune>,  // The seasons that may follow.
  seller: Trader,
  buyer: Trader,
  solution: Deal,  // It suits both traders, and hurts neither in any of those seasons.
  shows_solution: Bool = false,  // A broker who gives up is shown it.
  pet: (Text, Animal)? = none,  // An animal that has a name, which is in lower case here.
}

pub fn Tale.trader(self, side: Side) -> read Trader {
  claim result == if side == :seller { @seller } else { @buyer }

  match side {
    :seller => @seller
    :buyer => @buyer
  }
}

spec fn are_needs_of(needs: [Need], trader: Trader) -> Bool {
  needs.size == trader.concerns.size
    and every index in 0..needs.size { needs[index] == trader.concerns[index].need }
}

pub fn Tale.facts(self) -> Facts {
  // A trader's needs are the ones that they have a story for: no more, and no fewer.
  claim result.means == @means
  claim are_needs_of(result.seller_needs, @seller) and are_needs_of(result.buyer_needs, @buyer)

  Facts {
    means: @means,
    seller_needs: @seller.concerns.map(concern => concern.need),
    buyer_needs: @buyer.concerns.map(concern => concern.need),
  }
}

// Returns the trader that a lower-case word refers to, by name or as the buyer or the seller.
pub fn Tale.side_named(self, word: Str) -> Side? {
  Side.all.first_where(side => word == side.name or word.equals_no_case_ascii(@trader(side).name))
}
