// The title and the opening of a numbered morning. Each has to suit any traders and any bargain.

pub const all: List<(Text, Text)> = [
  (
    "The Dust Devil",
    """
      A dust devil has just been through the market, and everyone is looking for their hat. When the
      air clears, a buyer and a seller are standing exactly where they were, still shaking their heads.
      """,
  ),
  (
    "Before the Heat",
    """
      It's barely light, and the tea shop's charcoal has only just caught. You'd hoped to drink the
      first glass alone. But there are people on your bench already, sitting as far apart as it allows.
      """,
  ),
  (
    "A Ship at Berbera",
    """
      A ship is loading at Berbera, and every other broker has run after the exporters. That leaves
      you, a great deal of trampled straw, and a quarrel that nobody else had time for.
      """,
  ),
  (
    "The Borrowed Shawl",
    """
      Another broker has had these hands under his shawl since dawn, and has gone to lie down. He has
      left you the shawl, the customers, and a look of deep pity.
      """,
  ),
  (
    "A Cloud in the East",
    """
      There's a small cloud over the hills, and the whole market has stopped to look at it. It comes to
      nothing. When the noise starts up again, the loudest of it is heading for your table.
      """,
  ),
  (
    "The Tax Collector's Chair",
    """
      The tax collector has been waiting so long for this sale that he has sent home for a chair. It's
      he who points you out to them, and he offers to pay for the sugar.
      """,
  ),
  (
    "After the Feast Day",
    """
      The market is slow and overfed, and even the flies are walking. You were promised a quiet morning.
      Then somebody by the trough says "That is my last word," and somebody else says it too.
      """,
  ),
  (
    "The Tea Boy's Tip",
    """
      The tea boy tugs at your sleeve. He says that a buyer and a seller have each walked away for good,
      several times, and that neither has got as far as the gate.
      """,
  ),
]
