import ../tales/wedding
import ../words as typed

fn linked(line: Str) -> List<(Link, Text)> {
  words = typed.split(line)
  parts_of(wedding.story, words).map(part => (part.link, part.words.join(" ")))
}

test "each part is tied to the one before by a comma, a joiner or a for" {
  expect linked("lend Subax for 9 days for $5, and then vouch for her; lift,") == [
    (:comma, "lend subax for 9 days"),
    (:in_return, "$ 5"),
    (:joiner, "vouch for her"),
    (:comma, "lift"),
  ]
}

test "a comma is part of a list only if an and ends that list" {
  expect linked("give a goat, $5, a lift and Subax, $9, pay $1 and $2").map(part => part.0)
    == [:comma, :list, :list, :joiner, :comma, :comma, :joiner]
}

test "verbs are a list only as far as the next subject" {
  expect linked("give a goat, lend $5 and vouch, pay $1, I lend $5 and guarantee it")
      .map(part => part.0)
    == [:comma, :list, :joiner, :comma, :list, :joiner]
}
