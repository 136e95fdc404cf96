fn every_print(pieces: [List<Text>]) -> List<Text> {
  texts = pieces.first() else return [""]
  every_print(pieces[1..]).flat_map(rest => texts.map(text => text + rest))
}

test "two appearances match just when listing all their prints finds one in common" {
  choices: List<List<Text>> = [[], [""], ["a"], ["ab"], ["a", "b"], ["", "ba"], ["a", "aa"]]
  var appearances: List<Appearance> = [[], [["a"], ["b"], ["a"]]]
  for first in choices {
    appearances.push([first])
    for second in choices { appearances.push([first, second]) }
  }

  for ours in appearances {
    for theirs in appearances {
      expect can_match(ours, theirs) == every_print(ours).any(text => every_print(theirs).has(text))
    }
  }
}

test "a row of many words is compared without listing its prints" {
  words: Appearance = List.filled(60, ["a", "aa", "b"])
  expect not can_match(words + [["x"]], words + [["y"]])
  expect can_match(words + [["x"]], words + [["bx"]])
}
