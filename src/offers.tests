const plain = Settings { allows_shorter_retries: false, allows_confirmation: false }

test "the default settings make an ordinary Kermit offer" {
  expect Offer.of(Settings {}).field(77) == "~* @-#&3~!P".bytes
  expect Offer.of(plain).field(77) == "~* @-#&3~ ".bytes
}

test "long packets are offered on request" {
  expect Offer.of(Settings { max_packet_length: 1000 }).field(77) == "~* @-#&3~#P!*R".bytes
  expect Offer.of(Settings { ..plain, max_packet_length: 1000 }).field(77) == "~* @-#&3~\"!*R".bytes
}

test "an offer reads back as it was made" (settings: Settings) {
  offer = Offer.of(settings)
  expect Offer.read(offer.field(17)) == offer
}

test "an old machine's short offer turns every feature off" {
  expect Offer.read(each("", "      ")) == Offer {}
  expect Offer.read("H( @-#") == Offer { short_limit: 40, timeout_seconds: 8 }
}

test "a length that's blank or left out is 80" {
  expect Offer.read(each("", " ", " * @-#Y3~"))?.short_limit == 80
}

test "shorter retries are read only from a second capability character" {
  expect Offer.read("~* @-#Y1~!@")?.shorter_retries == true

  // Here the same character is a window size of 32.
  expect Offer.read(each("~* @-#Y1~ @", "~* @-#Y1~\"@*R"))?.shorter_retries == false
}

test "an offer's padding, terminator and prefixes are read" {
  expect Offer.read("~ #?*!%2`") == Offer {
    short_limit: 94,
    padding: 3,
    pad_character: 127,
    terminator: '\n',
    control: '!',
    eighth_bit: :asks('%'),
    check: :sum12,
    repeat: '`',
  }
}

test "features that this library lacks are passed over" {
  // A blank-free check, attributes, windows and a second capability character.
  offer = Offer.read("~* @-#YB~/$?%9") else panic("the offer is usable")
  expect offer.check == :sum6 and offer.long_limit == 500 and not offer.shorter_retries
}

test "long packets need their capability, and have a default length" {
  expect Offer.read("~* @-#Y1~(!*R")?.long_limit is none
  expect Offer.read("~* @-#Y1~\"")?.long_limit == 500
  expect Offer.read("~* @-#Y1~\"!  ")?.long_limit is none
}

test "an offer that can't be honored is refused" { expect Offer.read(each(")", "~* @-A")) is none }

test "an offer that's cut to fit only loses features" {
  room = each(7..14)
  field = Offer.of(Settings { max_packet_length: 200 }).field(room)
  expect field.size <= room
  expect Offer.read(field) is some(offer) and offer.long_limit is none and not offer.shorter_retries
}
