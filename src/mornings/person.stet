// A trader of the numbered mornings, who may sell or buy, and may have any needs and belongings.
import /src/tale { Gender }

// None of these lines may name a number, an animal or a lorry, except through a <slot>.
pub data Person {
  name: Text,
  gender: Gender,
  look: Text,
  demand: Text,  // Their stated <terms> go in here.
  over_tea: Text,
  assent: Text,
  gossip: Text,  // Leads up to a rumour. Its <name> and pronouns are the other trader's.
  herd: Text,    // Their <stock> goes in here.
  // What they say on each topic, if it leads to no need.
  family: Text,
  milk: Text,
  road: Text,
  trust: Text,
}

// Puts this person into the slots <name>, <he>, <him>, <his>, <He> and <His>.
pub fn Person.fill(self, text: Str) -> Text {
  var filled = text.replace("<name>", @name)
  for (slot, word) in [("he", @gender.he), ("him", @gender.him), ("his", @gender.his)] {
    filled = filled.replace("<{slot}>", word).replace("<{capitalized(slot)}>", capitalized(word))
  }

  filled
}

fn capitalized(word: Str) -> Text { word[..1].upper_ascii() + word[1..] }
