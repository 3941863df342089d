// Finds a message in a stream that arrives in pieces. It doesn't wait for the end of a line,
// since a renderer may hang before it prints one.

// `tail` is as much of the stream's end as could be the start of a message.
pub type Finder { messages: List<List<u8>>, tail: List<u8> = [] }

pub fn Finder.new(messages: [List<u8>]) -> Finder { Finder { messages } }

// Returns true when a message ends in this piece.
pub fn Finder.feed(edit self, piece: [u8]) -> Bool {
  longest = @messages.map(message => message.size).max() else return false
  text = concat([@tail, piece])
  @tail = copy text.last_items(longest)
  @messages.any(message => text.last_items(piece.size + message.size - 1).contains(message))
}
