fn holding(text: Str) -> Transcript { Transcript { text } }

test "an edit erases only what differs" {
  var transcript = holding("we carry")
  expect transcript.revise(Ending { at: 2, text: " carried" }) == Edit { erase: 1, insert: "ied" }
  expect transcript.text == "we carried"
}

test "an edit erases whole characters, even where their first bytes agree" {
  var transcript = holding("café")
  expect transcript.revise(Ending { at: 0, text: "cafè" }) == Edit { erase: 2, insert: "è" }
}

test "an ending may repeat final text, but not change or shorten it" {
  var transcript = holding("the cat")
  transcript.declare_final(4)
  expect not transcript.allows(Ending { at: 0, text: each("a cat", "the", "theory") })
  expect transcript.revise(Ending { at: 0, text: "the dog" }) == Edit { erase: 3, insert: "dog" }
}

test "final text stays final" {
  var transcript = holding("the cat")
  transcript.declare_final(7)
  transcript.declare_final(3)
  expect transcript.final_size == 7
}

test "final text has to end between two characters of the transcript" {
  var transcript = holding("café")
  expect transcript.declare_final(each(-1, 6)) fails :outside_text
  expect transcript.declare_final(4) fails :inside_character
  expect transcript.final_size == 0
}

test "the way back holds only the whole characters that an ending changes" {
  transcript = holding("The café")
  expect transcript.way_back_from(Ending { at: 4, text: "cafés" }).ending == Ending { at: 9 }
  expect transcript.way_back_from(Ending { at: 4, text: "cafè" }).ending
    == Ending { at: 7, text: "é" }
}
