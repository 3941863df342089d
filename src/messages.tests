table Letter | byte: u8 {
  a          | 'a'
  b          | 'b'
  newline    | '\n'
}

test "however a stream is cut up, a message is found as soon as it's all there" (
  pieces: List<List<Letter>>,
) {
  var finder = Finder.new(["abab".bytes, "bb\na".bytes]), stream = List<u8>(), has_found = false
  for letters in pieces {
    piece = letters.map(letter => letter.byte)
    stream.extend(piece)
    if finder.feed(piece) { has_found = true }
    expect has_found == (stream.contains("abab") or stream.contains("bb\na"))
  }
}

test "every appearance of a message is found, in just the piece where it ends" (
  pieces: List<List<Letter>>,
) {
  var finder = Finder.new(["ab".bytes, "bb\na".bytes]), stream = List<u8>()
  for letters in pieces {
    var has_ended = false
    for letter in letters {
      stream.push(letter.byte)
      if stream.ends_with("ab") or stream.ends_with("bb\na") { has_ended = true }
    }

    expect finder.feed(letters.map(letter => letter.byte)) == has_ended
  }
}
