import ./settings { EighthBit, Settings, TwoCopies }

fn senders_terms(sender: Settings, receiver: Settings) -> Terms {
  offer = Offer.of(sender)
  agree(offer, answer(receiver, offer))
}

test "two modern ends use every feature" {
  terms = senders_terms(
    Settings { max_packet_length: 1000 },
    Settings { max_packet_length: 500, timeout_seconds: 30 },
  )
  expect terms.format == Format { check: :crc16, short_limit: 94, long_limit: 500 }
  expect terms.outgoing == Prefixes { eighth_bit: '&', repeat: '~' }
  expect terms.carries_eighth_bit and terms.timeout_seconds == 30
}

test "an old machine gets plain short packets" {
  terms = agree(Offer.of(Settings {}), Offer { short_limit: 40 })
  expect terms == Terms { format: Format { short_limit: 40 } }
}

test "the eighth bit gets a prefix if one end needs it and neither refuses" {
  (sender, receiver, has_prefix, is_carried) = each(
    (EighthBit.required, EighthBit.required, true, true),
    (EighthBit.required, EighthBit.if_asked, true, true),
    (EighthBit.if_asked, EighthBit.required, true, true),
    (EighthBit.if_asked, EighthBit.if_asked, false, true),
    (EighthBit.if_asked, EighthBit.refused, false, true),
    (EighthBit.refused, EighthBit.refused, false, true),
    (EighthBit.required, EighthBit.refused, false, false),
    (EighthBit.refused, EighthBit.required, false, false),
  )

  terms = senders_terms(Settings { eighth_bit: sender }, Settings { eighth_bit: receiver })
  expect (terms.outgoing.eighth_bit is not none) == has_prefix
  expect terms.carries_eighth_bit == is_carried
}

test "a receiver takes up the sender's check and prefixes" {
  theirs = Offer { check: :sum12, eighth_bit: :asks('%'), repeat: '`' }
  terms = agree(answer(Settings {}, theirs), theirs)
  expect terms.format.check == :sum12
  expect terms.incoming == Prefixes { eighth_bit: '%', repeat: '`' }
}

test "a receiver doesn't take up what its settings rule out" {
  receiver = Settings { best_check: :sum12, allows_repeat_counts: false }
  terms = senders_terms(Settings {}, receiver)
  expect terms.format.check == :sum6 and terms.outgoing.repeat is none
}

test "a prefix that has another job is turned down" {
  theirs = Offer { control: '!', eighth_bit: :asks('#'), repeat: '#' }
  offer = answer(Settings {}, theirs)
  expect offer.eighth_bit == :unwilling and offer.repeat is none
}

test "ends that both ask for an eighth-bit prefix use it only if it's the same one, and free" {
  mine = Offer.of(Settings {})
  expect agree(mine, Offer { eighth_bit: :asks('&') }).outgoing.eighth_bit == '&'

  theirs = each(Offer { eighth_bit: :asks('%') }, Offer { control: '&', eighth_bit: :willing })
  terms = agree(mine, theirs)
  expect terms.outgoing.eighth_bit is none and not terms.carries_eighth_bit
}

test "a weak check has shorter retries only if the receiver never compares copies" {
  two_copies = each(TwoCopies.all)
  sender = Settings { best_check: each(Check.all) }
  receiver = Settings { best_check: each(Check.all), two_copies }
  has_crc = sender.best_check is :crc16 and receiver.best_check is :crc16
  expect senders_terms(sender, receiver).shorter_retries == (has_crc or two_copies is :never)
}
