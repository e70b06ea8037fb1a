// Reads lines into deals with no game around them, so that no promise is stopped at the slate.
import /src/deal { Animal, Deal, Fee, Loan, Sale, Side }
import /src/tale { Tale }
import /src/tales/wedding
import /src/terms
import /src/words as typed

pub fn written(line: Str, slate: Deal = Deal {}, tale: Tale = wedding.story) -> Deal {
  terms.amend(tale, slate, typed.split(line))
}

// This is for a test in which some of the lines are turned away, and some aren't.
pub fn written_or_none(line: Str, slate: Deal = Deal {}) -> Deal? {
  written(line, slate) catch _ { return none }
}

pub const camel_sold = Deal {}.with_sale(:seller, :milk_camel, Sale { count: 1 })

// Each trader in tale 4 sells a camel here, so that there's always something to vouch for.
pub const camel_swap = "sell a milk camel for a pack camel"

pub const list_joiners: List<Text> = [" and ", ", ", ", and ", "; ", " plus ", " and then "]

pub fn pick<T: Copy>(choices: [T], number: u8) -> T { choices[Int(number) % choices.size] }

// Returns each animal in the tale, with its owner.
pub fn herd_of(tale: Tale) -> List<(Side, Animal)> {
  Side.all.flat_map(side => {
    Animal.all.filter(animal => tale.means.stock(side).count(animal) > 0).map(kind => (side, kind))
  })
}

// Returns the ways to speak of one animal.
pub fn names_for(tale: Tale, side: Side, animal: Animal) -> List<Text> {
  var nouns: List<Text> = [animal.noun]
  if animal != :goat and herd_of(tale).count(((_, kind)) => kind != :goat) == 1 {
    nouns.push("camel")
  }

  var names = List<Text>()
  for lead in [
    "a",
    "1",
    "the",
    "his",
    "her",
    "that",
    "{tale.trader(side).name}'s",
    "the {side}'s",
  ] {
    for noun in nouns { names.push("{lead} {noun}") }
  }

  if tale.pet is some((name, kind)) and kind == animal {
    names.extend([name, "her camel {name}", "{name} the milk camel"])
  }

  names
}

// The things on a full slate.
pub type Thing = camel | goats | payment | guarantee | advance | vouching | lift | fee

pub fn phrases_for(thing: Thing) -> List<Str> {
  match thing {
    :camel => ["the camel", "Subax", "a camel", "Hodan's camel", "the camel that Hodan sells"]
    :goats => [
      "the goats",
      "goats",
      "2 goats",
      "the goat loan",
      "loan of goats",
      "the loan for the goats",
    ]
    :payment => ["the payment", "payments", "the money", "the buyer's payment", "the pay"]
    :guarantee => [
      "the guarantee",
      "guarantee",
      "my guarantee",
      "the broker guarantee",
      "guarantee of the payment",
    ]
    :advance => ["my loan", "the advance", "advance", "the $100 loan", "the broker's loan"]
    :vouching => [
      "the vouching",
      "vouching",
      "Hodan's guarantee",
      "the seller guarantee",
      "the vouching for the camel",
    ]
    :lift => ["the lift", "lift", "a lift", "the ride home", "the drive", "the lorry"]
    :fee => [
      "my fee",
      "the fee",
      "fee",
      "the $20 fee",
      "Hodan's fee",
      "the fee that Hodan pays me",
      "the fee that is $20",
    ]
  }
}

pub fn slate_without(gone: [Thing]) -> Deal {
  var deal = Deal {}
  if not gone.has(:camel) {
    deal = deal.with_sale(:seller, :milk_camel, Sale { count: 1, day: 20 })
    deal.seller.vouches = not gone.has(:vouching)
  }

  if not gone.has(:goats) {
    deal = deal.with_loan(:buyer, :goat, Loan { count: 2, first: 5, last: 30 })
  }

  if not gone.has(:payment) {
    is_guaranteed = not gone.has(:guarantee)
    deal = Deal { ..deal, paid_today: 500, paid_later: 300, due: 40, is_guaranteed }
  }

  if not gone.has(:advance) { deal.advance = 100 }
  if not gone.has(:fee) { deal.fee = Fee { amount: 20, payer: :seller } }
  deal.buyer.gives_lift = not gone.has(:lift)
  deal
}
