test "a line like one that was learned is recognized" {
  var familiar = Familiar()
  familiar.learn("1970-01-01T00:01:05Z,7,assign,Desk,", 65, 3)
  line = "1970-01-01T00:01:59Z,12345,assign,Desk,\n"
  expect familiar.recognize(line.pad_end(reach))
    == Recognized { at: 119, ticket: 12_345, action: 3, size: 40 }
  expect familiar.recognize(line.replace("Desk", "Apps").pad_end(reach)) is none
  expect familiar.recognize(line.replace("00:01", "00:02").pad_end(reach)) is none
}

test "a ticket is read as the library reads it, whatever byte is in it" (
  number: u32,
  at: u8,
  byte: u8?,
) {
  var text = copy "{number},,,,,,,,".bytes
  digits = text.size - 8
  if byte is some(other) { text[Int(at) % digits] = other }
  expect parse_ticket(text, digits) == text[..digits].parse_digits(10)
}
