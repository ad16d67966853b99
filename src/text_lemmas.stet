// Facts about words inside longer texts, for the proofs about stories.

pub proof fn still_contains(head: [u8], middle: [u8], tail: [u8], word: [u8]) {
  claim if middle.contains(word) { (head + middle + tail).contains(word) }

  prove every at in 0..middle.size + 1 {
    if appears_at(middle, word, at) { appears_at(head + middle + tail, word, head.size + at) }
  }
}

pub proof fn join_contains(words: [[u8]], separator: [u8], word: [u8]) {
  require words.has(word)
  claim words.join(separator).contains(word)

  prove appears_at(word, word, 0)

  if words.size == 1 { return }
  (earlier, last) = (words[..words.size - 1], words[words.size - 1])
  if last == word {
    still_contains(earlier.join(separator) + separator, word, "", word)
  } else {
    join_contains(earlier, separator, word)
    still_contains("", earlier.join(separator), separator + last, word)
  }
}
