import ./helpers { demo_depot }

// Returns how the name is mentioned around the place that's marked CODE.
fn mention_in(template: Str, name: Str) -> Mention {
  note = template.replace("CODE", "9521234107428")
  findings = finder.find_codes(demo_depot(), note)
  index = findings.find_where(finding => finding.code == "9521234107428") else panic("no code")
  Surroundings(note, findings, index).mention_of(name)
}

test "words match in any case, and as plurals" {
  expect mention_in("A NITRILE glove, CODE, tore", "Nitrile gloves, large").words
    == ["nitrile", "gloves"]
  expect mention_in("CODE sharps boxes", "Sharps box").words == ["sharps", "box"]
  expect mention_in("CODE batteries, cases", "Battery case").words == ["battery", "case"]
  expect mention_in("CODE CATHÉTER", "Cathéter").words == ["cathéter"]
}

test "a word counts most in the code's own sentence, and not at all in another paragraph" {
  same_sentence = each("gloves CODE", "Gloves. CODE gloves. Gloves.", "gloves 7.5 CODE")
  expect mention_in(same_sentence, "Gloves").points == 5
  expect mention_in(each("Gloves. CODE", "CODE\ngloves"), "Gloves").points == 3
  expect mention_in(each("gloves\n\nCODE", "CODE\r\n \r\ngloves"), "Gloves").points == 0
}

test "a line with only a code on it doesn't end the paragraph" {
  expect mention_in("gloves\n9521234770152\nCODE", "Gloves").points == 3
}

test "a word is nearby up to 25 words away" {
  expect mention_in("gloves {"so ".repeat(24)}CODE", "Gloves").points == 5
  expect mention_in("gloves {"so ".repeat(25)}CODE", "Gloves").points == 0
}

test "sizes and small words don't name an item by themselves" {
  expect mention_in("10ml syringe CODE", "Syringe 10 ml").words == ["syringe", "10", "ml"]
  expect mention_in("10 ml for the ward CODE", "Syringe for the pump, 10 ml") == Mention {}
}

test "a stocked code names its item, and its pieces aren't sizes" {
  expect mention_in("9521234107408 and CODE", "Surgical masks").points == 10
  expect mention_in("syringe CODE, 952123477 01 5 2", "Syringe 5 ml").words == ["syringe"]
}

// The model takes the ending off the longer word, as README.md words the rule.
fn is_plural(word: Str, singular: Str) -> Bool {
  if singular.char_count() <= 2 { return false }
  if word.strip_suffix("s") == singular { return true }
  if word.strip_suffix("es") == singular {
    return ["s", "x", "z", "o", "ch", "sh"].any(ending => singular.ends_with(ending))
  }

  word.strip_suffix("ies") is some(root) and singular == "{root}y"
}

const endings = ["", "s", "e", "i", "y", "x", "z", "o", "h", "ch", "sh", "es", "ies", "ys", "ses"]

test "a word counts just when it's in the name, or one is the other's plural" {
  root = each("g", "gé", "tap")
  words = endings.flat_map(first => ["", "s", "es"].map(second => "{root}{first}{second}"))
  for word in words {
    note = "Pump {word} 9521234107428"
    nearby = Surroundings(note, finder.find_codes(demo_depot(), note), 0)
    for named in words {
      counts = word == named or is_plural(word, named) or is_plural(named, word)
      expect nearby.mention_of("Pump {named}").words.has(named) == counts
    }
  }
}

test "the s of an ending 's is no word, whatever it follows, but any other s is" {
  apostrophe = each("'", "’")
  for owner in ["ward", "WARD 5", "Dr.", "9521234205180", "9521234770152"] {
    for note in ["CODE {owner}'s gloves", "{owner}'S gloves CODE"] {
      expect mention_in(note.replace("'", apostrophe), "Gloves S").words == ["gloves"]
    }
  }

  expect mention_in("gloves, 'the ward's' CODE", "Gloves S").words == ["gloves"]
  expect mention_in("CODE{apostrophe}s gloves", "Gloves S").words == ["gloves"]
  expect mention_in("Ringer S CODE", "Ringer{apostrophe}s lactate").words == ["ringer"]
  for note in ["gloves S CODE", "gloves 'S' CODE", "gloves ('S') CODE", "'S gloves' CODE"] {
    expect mention_in(note.replace("'", apostrophe), "Gloves S").words == ["gloves", "s"]
  }
}
