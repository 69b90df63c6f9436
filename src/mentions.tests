import ./helpers { demo_depot }

// Returns how the name is mentioned around the place that's marked CODE.
fn mention_in(template: Str, name: Str) -> Mention {
  note = template.replace("CODE", "9521234107428")
  findings = finder.find_codes(demo_depot(), note)
  index = findings.find_where(finding => finding.code == "9521234107428") else panic("no code")
  Surroundings(note, findings, index).mention_of(name)
}

test "words match in any case, and as plurals" {
  expect mention_in("A NITRILE glove, CODE, tore", "Nitrile gloves, large").words
    == ["nitrile", "gloves"]
  expect mention_in("CODE sharps boxes", "Sharps box").words == ["sharps", "box"]
  expect mention_in("CODE batteries, cases", "Battery case").words == ["battery", "case"]
  expect mention_in("CODE CATHÉTER", "Cathéter").words == ["cathéter"]
}

test "a word counts most in the code's own sentence, and not at all in another paragraph" {
  same_sentence = each("gloves CODE", "Gloves. CODE gloves. Gloves.", "gloves 7.5 CODE")
  expect mention_in(same_sentence, "Gloves").points == 5
  expect mention_in(each("Gloves. CODE", "CODE\ngloves"), "Gloves").points == 3
  expect mention_in(each("gloves\n\nCODE", "CODE\r\n \r\ngloves"), "Gloves").points == 0
}

test "a line with only a code on it doesn't end the paragraph" {
  expect mention_in("gloves\n9521234770152\nCODE", "Gloves").points == 3
}

test "a word is nearby up to 25 words away" {
  expect mention_in("gloves {"so ".repeat(24)}CODE", "Gloves").points == 5
  expect mention_in("gloves {"so ".repeat(25)}CODE", "Gloves").points == 0
}

test "sizes and small words don't name an item by themselves" {
  expect mention_in("10ml syringe CODE", "Syringe 10 ml").words == ["syringe", "10", "ml"]
  expect mention_in("10 ml for the ward CODE", "Syringe for the pump, 10 ml") == Mention {}
}

test "a stocked code names its item, and its pieces aren't sizes" {
  expect mention_in("9521234107408 and CODE", "Surgical masks").points == 10
  expect mention_in("syringe CODE, 952123477 01 5 2", "Syringe 5 ml").words == ["syringe"]
}
