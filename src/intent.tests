import ./tales/wedding
import ./words as typed

test "terms are told from questions" {
  expect are_terms(
    wedding.story,
    typed.split(each("Hodan sells it", "I'll lend 5", "$5", "a lift")),
  )
  expect not are_terms(wedding.story, typed.split(each("why sell?", "Hodan", "the twins", "")))
}
