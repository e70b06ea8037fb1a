import ./tales
import ./tales/wedding
import ./words as typed

// Returns the trader's reply as one line.
fn Talk.reply(edit self, side: Side, line: Str, tale: Tale = wedding.story) -> Text {
  var page = Page()
  expect @ask(tale, side, typed.split(line), edit page)
  page.lines.join(" ")
}

fn Talk.serve(edit self, side: Side, tale: Tale = wedding.story) {
  var page = Page()
  @pour(tale, side, edit page)
}

test "a question gets a hint, and following it up gets the reason" {
  var talk = Talk.new(wedding.story)
  expect talk.reply(:seller, "Why is your price so high?").contains("[twins]")
  expect talk.seller.grasp == [:hinted, :unheard, :unheard]
  reply = talk.reply(:seller, each("Tell me about the twins", "go on", "why?", "milk"))
  expect reply.contains("(Noted: Hodan needs 4 litres of milk a day from today through day 59.)")
  expect talk.seller.grasp == [:known, :unheard, :unheard]
}

test "a private reason takes both tea and a courteous question" {
  var talk = Talk.new(wedding.story)
  expect talk.reply(:seller, "money").contains("[letter]")
  expect talk.reply(:seller, "what letter?").contains("my glass is dry")
  talk.serve(:seller)
  expect talk.reply(:seller, "what letter?").contains("asked after my family")
  expect talk.seller.grasp[1] == :hinted
  _ = talk.reply(:seller, "how is your family?")
  expect talk.reply(:seller, "what letter?").contains("$500 in hand on day 7")
}

test "gossip opens a question that only the other trader will answer" {
  var talk = Talk.new(wedding.story)
  expect talk.reply(:seller, "what do you think of Warsame?").contains("[feast]")
  expect talk.buyer.grasp == [:unheard, :hinted, :unheard]
  expect talk.reply(:seller, "what feast?").contains("Warsame's affair")
}

test "traders say what they have when they're asked" {
  var talk = Talk.new(wedding.story)
  expect talk.reply(:buyer, "what animals do you have?").contains("Warsame has 8 goats.")
  expect talk.reply(:buyer, "money").contains("$650 in hand, and $300 more on day 40")
}

test "a polite broker learns every need from the topics alone, or from the cues alone" {
  (tale, side) = (tales.all[each(0..tales.all.size)], each(Side.all))
  subjects = if each(true, false) {
    Topic.all.map(topic => "{topic.name}")
  } else {
    tale.trader(side).concerns.map(concern => concern.cues[0])
  }

  var talk = Talk.new(tale)
  talk.serve(side, tale)
  _ = talk.reply(side, "family", tale)
  for subject in subjects {
    for _ in 0..4 { _ = talk.reply(side, subject, tale) }
  }

  expect talk.rapport(side).grasp.all(grasp => grasp == :known)
}

test "a story is told once, and talking of it counts as asking after the family" {
  var talk = Talk.new(wedding.story)
  talk.serve(:buyer)
  for line in ["ayaan", "ayaan", "feast"] { _ = talk.reply(:buyer, line) }
  expect talk.reply(:buyer, "feast").contains("needs $100 in hand")
  expect talk.reply(:buyer, "ayaan").starts_with("Warsame: \"It's as I told you.")
}

test "a greeting is returned" {
  var talk = Talk.new(wedding.story)
  expect talk.reply(:seller, each("Hello!", "good morning")).contains("Peace be with you")
}

test "tea and three questions uncover any one concern" {
  (tale, side) = (tales.all[each(0..tales.all.size)], each(Side.all))
  expect uncovers(Talk.new(tale), tale, side, each(0..tale.trader(side).concerns.size))
}

// In the real tales, both traders happen to keep their private concern in the same place.
test "gossip hints at the other trader's private concern, wherever that is in their list" {
  var tale = wedding.story
  tale.buyer.concerns.swap(1, 2)
  var talk = Talk.new(tale)
  expect talk.reply(:seller, "and the buyer?", tale).starts_with("Hodan: \"Warsame? A decent boy.")
  expect talk.buyer.grasp == [:unheard, :unheard, :hinted]
  expect talk.seller.grasp == [:unheard, :unheard, :unheard]
}
