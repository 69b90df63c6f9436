// What makes two ways of writing a code the same code.

// A code's digits and letters, in capitals, without whatever divided them.
pub type Code = Text

pub fn code_of(written: Str) -> Code {
  var code = ""
  for byte in written.bytes {
    if is_code_byte(byte) { code.push(byte.upper_ascii()) }
  }

  code
}

pub fn is_code_byte(byte: u8) -> Bool { byte.is_digit() or byte.is_letter() }

expect code_of("sh-c12\n04 – 7") == "SHC12047"
