// Lemmas on how a queue's letters and copies make up its messages.

part of lostmail

proof fn appends_message<Body: Owned>(
  letters: [Letter<Body>],
  enclosures: [Size],
  letter: Letter<Body>,
  sent: [Size],
) {
  require enclosure_total(letters) == enclosures.size, letter.enclosure_count == sent.size
  claim identical(
    messages(letters + [letter], enclosures + sent),
    messages(letters, enclosures)
      + [Message { body: letter.body, enclosed: sent, is_update: letter.is_update }],
  )

  if letters.first() is some(first) {
    appends_message(letters[1..], enclosures[first.enclosure_count..], letter, sent)
  }
}

proof fn removes_message<Body: Owned>(letters: [Letter<Body>], enclosures: [Size]) {
  require enclosure_total(letters) == enclosures.size, letters.size > 0

  spec count = letters[0].enclosure_count

  claim count <= enclosures.size and enclosure_total(letters[1..]) == enclosures.size - count
  claim identical(messages(letters, enclosures)[1..], messages(letters[1..], enclosures[count..]))
  claim messages(letters, enclosures)[0].enclosed == enclosures[..count]
}

proof fn removes_last_message<Body: Owned>(letters: [Letter<Body>], enclosures: [Size]) {
  require enclosure_total(letters) == enclosures.size, letters.size > 0

  spec last = letters[letters.size - 1]
  spec earlier = letters[..letters.size - 1]
  spec kept = enclosures.size - last.enclosure_count

  claim kept >= 0 and enclosure_total(earlier) == kept
  claim identical(
    messages(letters, enclosures),
    messages(earlier, enclosures[..kept])
      + [Message { body: last.body, enclosed: enclosures[kept..], is_update: last.is_update }],
  )
}

proof fn shares_out<Body: Owned>(letters: [Letter<Body>], enclosures: [Size], slot: Size) {
  require enclosure_total(letters) == enclosures.size
  claim enclosures.has(slot)
    == any message in messages(letters, enclosures) { message.enclosed.has(slot) }

  if letters.first() is some(first) {
    shares_out(letters[1..], enclosures[first.enclosure_count..], slot)
  }
}

proof fn encloses_its_copies<Body: Owned>(office: PostOffice<Body>, from: Size, slot: Size) {
  claim office.encloses(from, slot)
    == (from < office.network.endpoints.size and office.network.enclosures.items[from].has(slot))

  if from < office.network.endpoints.size {
    shares_out(office.network.letters.items[from], office.network.enclosures.items[from], slot)
  }
}
