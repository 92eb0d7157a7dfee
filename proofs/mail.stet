// Lemmas on how a queue's letters and copies make up its messages.

part of lostmail

proof fn appends_message<Body: Owned>(
  letters: [Letter<Body>],
  enclosures: [Size],
  letter: Letter<Body>,
  sent: [Size],
) {
  require enclosure_total(letters) == enclosures.size, letter.enclosure_count == sent.size
  claim identical(
    messages(letters + [letter], enclosures + sent),
    messages(letters, enclosures) + [Message { body: letter.body, enclosed: sent }],
  )

  if letters.first() is some(first) {
    prove (letters + [letter])[1..] == letters[1..] + [letter]
    appends_message(letters[1..], enclosures[first.enclosure_count..], letter, sent)
  }
}
