// The known limits that README.md gives. If one of them is lifted, change the README too.
import /src/deal { Deal }
import /src/tales
import ./broker { camel_today, new_game, reply_to, slate_after }
import ./written { Thing, slate_without, written }

test "dropping my payment drops the buyer's, and keeps the fee" {
  expect slate_after(["pay $550, pay me $20", "drop {each("my", "the broker's")} payment"])
    == ["Warsame pays you a fee of $20 today."]
}

test "a drop takes a whole guarantee, vouching or lift, whatever figures it names" {
  (line, thing) = each(
    (each("drop $100 of the guarantee", "drop the guarantee on day 3"), Thing.guarantee),
    ("drop the vouching for 3 camels on day 9", Thing.vouching),
    ("drop the lift on day 9", Thing.lift),
  )
  expect written(line, slate_without([])) == slate_without([thing])
}

test "a drop that's put to one trader leaves the other's goats" {
  expect slate_after(["give 6 goats", "Hodan, drop the goats"])
    == ["Warsame gives 6 goats today, for good."]
}

test "a loan for one season also writes a later payment of $1" {
  expect slate_after(["pay $200 on day 45", "lend a milk camel for one season"])
    == ["Hodan lends 1 milk camel from today until the rains.", "Warsame pays $1 on day 90."]
}

test "in a trade that names nobody, each thing comes from whoever has it" {
  lent = "Warsame lends 4 goats from today until the rains."
  expect slate_after(["pay $300 for 6 goats"])
    == ["Warsame gives 6 goats today, for good.", "Warsame pays $300 today."]
  expect slate_after(["lend 4 goats for $50"]) == [lent, "Warsame pays $50 today."]
  expect slate_after(["sell the camel and lend 4 goats for $550"])
    == [camel_today, lent, "Warsame pays $550 today."]
}

test "a line that begins with he or she is a question" {
  line = each("she sells the camel", "he pays $5")
  var game = new_game(), asked = new_game()
  expect reply_to(edit game, [line]) == reply_to(edit asked, ["and {line}?"])
  expect game.bargain.slate == Deal {}
}

test "a common word can outweigh a question about the family" {
  (question, is_heard) = each(("how is your family?", true), ("how is your family today?", false))
  var game = new_game(tales.all[1])
  answer = reply_to(edit game, ["Amina", "tea", question, "rope", "rope"])
  expect answer.contains("(Noted: Amina needs") == is_heard
}
