table Letter | byte: u8 {
  a          | 'a'
  b          | 'b'
  newline    | '\n'
}

test "however a stream is cut up, a message is found as soon as it's all there" (
  pieces: List<List<Letter>>,
) {
  var finder = Finder.new(["abab".bytes, "bb\na".bytes]), stream = List<u8>(), has_found = false
  for letters in pieces {
    piece = letters.map(letter => letter.byte)
    stream.extend(piece)
    if finder.feed(piece) { has_found = true }
    expect has_found == (stream.contains("abab") or stream.contains("bb\na"))
  }
}
