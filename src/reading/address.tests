import /src/tales/wedding
import /src/words as typed

fn opened(line: Str) -> (Side, Bool, Text)? {
  words = typed.split(line)
  opening = try opening_of(wedding.story, words)
  (opening.side, opening.has_comma, opening.rest.join(" "))
}

test opened {
  "Hodan, why?"             => (:seller, true, "why")
  "go to the buyer"         => (:buyer, false, "")
  "ask Warsame about Hodan" => (:buyer, false, "about hodan")
  "ask about Hodan"         => none
}
