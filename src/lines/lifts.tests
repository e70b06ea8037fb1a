// Who gives a lift, and what can be said of one.
import /src/deal { Deal, Pledge }
import /src/morning
import /src/tales
import ./broker { expect_turned_away, expect_written, new_game }
import ./written { written }

test "a lift that names no driver is given by whoever has the lorry" {
  var tale = tales.all[1]
  expect written("lift", tale: tale) == Deal { buyer: Pledge { gives_lift: true } }
  swap(edit tale.means.seller, edit tale.means.buyer)
  expect written("lift", tale: tale) == Deal { seller: Pledge { gives_lift: true } }
}

test "a lift is written only if the slate can hold all that's said of it" {
  (driver, is_trader) =
    each(("", true), ("Amina will", true), ("I", false), ("the broker will", false))
  (deed, is_a_lift) = each(
    (each("give a lift", "give 1 lift", "give a lorry ride", "lend the lorry", "drive"), true),
    (each("give 0 lift", "give 2 lift", "sell the lorry", "trade the lorry"), false),
  )
  (when, is_at_once) = each(
    (each("", "today", "tomorrow", "on day 1"), true),
    (each("on day 2", "at the rains", "later", "until day 5", "for 13 days"), false),
  )
  deal = written("{driver} {deed} {when}", tale: tales.all[1]) catch _ { Deal {} }
  expect deal == Deal { buyer: Pledge { gives_lift: is_trader and is_a_lift and is_at_once } }
}

test "a lift isn't written for words that promise something else" {
  line = each("give a lift on day 20", "I will drive Jama home", "sell the lorry", "pay 50 lift")
  expect_turned_away([line], tale_number: 2)
}

test "a lift for her needs one woman, and a lorry to be lent and not sold" {
  expect expect_written(new_game(morning.tale_of(2)), "give her a lift", none)
    .starts_with("Who is meant by \"her\"? Name the trader.")
  expect_turned_away(["give her a lift"], "Jama has no lorry.", tale_number: 2)
  not_sold = "A lorry isn't for sale, but its owner can give a lift."
  expect_turned_away(["Amina sells the lorry"], not_sold, tale_number: 2)
}
