// Shows text so that no line ends between a figure and its unit. The spaces stay ordinary ones, for
// whoever copies or searches it.

const units: List<Text> = ["m", "mm", "m²", "person", "people"]

pub view Prose(text: Str) {
  for index, phrase in phrases(text) key index {
    if index > 0 { " " }
    if phrase.has(' ') { <span class="unbroken">{phrase}</span> } else { {phrase} }
  }
}

// The text's words, but with each measurement as one, such as "900 mm" or "20.0 × 12.0 m".
fn phrases(text: Str) -> List<Text> {
  var found = List<Text>(), previous: Str = ""
  for word in text.split(' ') {
    if belong_together(previous, word) {
      found[found.size - 1].add(" {word}")
    } else {
      found.push(word)
    }

    previous = word
  }

  found
}

fn belong_together(first: Str, second: Str) -> Bool {
  if first == "×" { return is_figure(second) }
  is_figure(first) and (second == "×" or units.has(bare(second)))
}

fn is_figure(word: Str) -> Bool {
  word.bytes.last()?.is_digit() == true and bare(word).to_int() is not none
}

fn bare(word: Str) -> Text {
  word.replace("(", "").replace(")", "").replace(",", "").replace(".", "")
}

expect phrases("By door C (1,180 people), in Room 2 more")
  == ["By", "door", "C", "(1,180 people),", "in", "Room", "2", "more"]

expect phrases("Tables, 9.0 × 6.05 m") == ["Tables,", "9.0 × 6.05 m"]
