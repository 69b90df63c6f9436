// What makes two ways of writing a code the same code.

// A code's digits and letters, in capitals, without whatever divided them.
pub type Code = Text

pub fn code_of(written: Str) -> Code {
  claim result.bytes == spelled_by(written)

  var code = ""
  code.reserve(written.size)
  for byte in written.bytes {
    if is_code_byte(byte) { code.push(byte.upper_ascii()) }
  }

  code
}

pub fn is_code_byte(byte: u8) -> Bool { byte.is_digit() or byte.is_letter() }

// The code that a reader sees in a piece of text.
pub spec fn spelled_by(written: [u8]) -> [u8] {
  claim is_code(result)

  written.filter(byte => is_alphanumeric(byte)).map(byte => byte.upper_ascii())
}

// All the rest: its spaces, line breaks and other dividers.
pub spec fn layout_of(written: [u8]) -> [u8] { written.filter(byte => not is_alphanumeric(byte)) }

pub spec fn is_code(code: [u8]) -> Bool {
  every byte in code { byte is '0'..='9' | 'A'..='Z' }
}

pub spec fn is_alphanumeric(byte: u8) -> Bool { byte is '0'..='9' | 'A'..='Z' | 'a'..='z' }

expect code_of("sh-c12\n04 – 7") == "SHC12047"
