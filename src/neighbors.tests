// The term's forms are parted by slashes.
fn changes(term: Str, before: Str, after: Str) -> List<Text> {
  compare(tally_of(term, before), tally_of(term, after)).map(it => {
    change = it.change.map(share => share.text()) else "none"
    "{it.side} {it.word}: {it.before.uses} to {it.after.uses}, {change}"
  })
}

fn tally_of(term: Str, text: Str) -> Tally {
  var tally = Tally(100)
  tally.add_all(Term.parse(term.split('/').map(form => copy form)), words.split(text))
  tally
}

test "the neighbors whose share changed most come first" {
  expect changes(
    "sick",
    "Feel sick. Feel sick today.",
    "Feel sick. Sick beat. Sick beat. A sick beat.",
  )
    == [
      "right beat: 0 to 3, 0.7500",
      "left feel: 2 to 1, -0.7500",
      "right today: 1 to 0, -0.5000",
      "left a: 0 to 1, 0.2500",
    ]
}

expect changes("no cap", "Wow. No cap. Really. Oh no. Cap it", "").is_empty()

expect changes("no cap", "", "wow no cap really")
  == ["right really: 0 to 1, none", "left wow: 0 to 1, none"]

expect changes("ha ha", "ha ha ha", "ha ha")
  == ["left ha: 1 to 0, -0.5000", "right ha: 1 to 0, -0.5000"]

expect changes("no cap/nocap", "oh no cap bro", "oh nocap fam. No cap bro")
  == ["right bro: 1 to 1, -0.5000", "left oh: 1 to 1, -0.5000", "right fam: 0 to 1, 0.5000"]

expect changes("big rizz/rizz king", "", "big rizz king")
  == ["left big: 0 to 1, none", "right king: 0 to 1, none"]
