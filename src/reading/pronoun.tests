import ../morning
import ../tales/wedding
import ../words as typed

fn named(line: Str, tale: Tale = wedding.story) -> Text {
  with_names(tale, typed.split(line)).join(" ")
}

test named {
  "she pays me $5"      => "seller pays me $ 5"
  "today he will vouch" => "today buyer will vouch"
  "give her a goat"     => "give seller a goat"
  "2 goats to her"      => "2 goats to seller"
  "pay his $5 fee"      => "pay buyer s $ 5 fee"
}

test "a pronoun for an animal, an owner or a trader who is named is left alone" {
  line = each(
    "sell her camel",
    "vouch for her",
    "she is vouched for",
    "a she camel to sell",
    "the camel that she sells",
    "i guarantee he will pay",
    "drop her fee",
    "she pays warsame",
  )
  expect named(line) == line
}

test "a pronoun isn't guessed at between two women" {
  line = each("she pays me $5", "he pays me $5", "her fee is $5", "give her a lift")
  expect named(line, morning.tale_of(2)) fails Muddle { .. }
}
