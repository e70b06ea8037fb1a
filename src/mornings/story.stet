// The story behind one need of a numbered morning. Any trader may tell it, of any amount.
import /src/deal { last_day }
import /src/needs { Count, Need }
import /src/tale { Concern, Topic }
import /src/wording { dollars, on_day, period }
import ./person { Person }

// <amount>, <day> and <period> are the need's, and <name> and the pronouns are the teller's. No line
// may name a number in any other way.
pub data Story {
  count: Count,
  ends_early: Bool = false,  // It's for a need that's over before the rains.
  purpose: Text,
  cues: List<Text>,
  hint: Text,
  reason: Text,
  // Rule 13: this is told after any deal, so it mustn't say how the need was met.
  outcome: Text,
  rumour: Text? = none,  // What the other trader has noticed. Only a story with one can be private.
  regret: Text? = none,  // What happens if there's no deal, and the need goes unmet.
}

pub fn Story.fits(self, need: Need) -> Bool {
  @count == need.count and @ends_early == (need.last < last_day)
}

pub fn Story.concern(self, teller: Person, need: Need, is_private: Bool) -> Concern {
  claim result.need == need and result.is_private == is_private

  reason = @reason
    .replace("<amount>", amount(need))
    .replace("<day>", on_day(need.first))
    .replace("<period>", period(need.first, need.last))
  Concern {
    need,
    purpose: @purpose,
    topics: topics(@count),
    cues: @cues,
    is_private,
    hint: @hint,
    reason,
    outcome: teller.fill(@outcome),
  }
}

fn amount(need: Need) -> Text {
  match need.count {
    :milk => need.at_least.with_noun("litre", "litres")
    :loads => need.at_least.with_noun("load", "loads")
    :she_camels => need.at_least.with_noun("she-camel", "she-camels")
    :vouched_camels => need.at_least.with_noun("camel", "camels")
    :cash | :sure_cash | :unborrowed_cash => dollars(need.at_least)
    :gain => if need.at_least == 0 { "nothing" } else { dollars(-need.at_least) }
  }
}

// Family isn't among these, since asking after it is the courtesy that a private need waits for.
fn topics(count: Count) -> List<Topic> {
  match count {
    :milk => [:milk, :price, :time]
    :loads => [:road, :price, :time]
    :she_camels => [:herd, :price, :time]
    :vouched_camels => [:trust, :time]
    :cash | :unborrowed_cash => [:money, :time]
    :sure_cash => [:money, :trust, :time]
    :gain => [:price, :money]
  }
}
