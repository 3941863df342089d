// Finds a completion message in a stream that arrives in pieces. It doesn't wait for the end of a
// line, since a renderer may hang before it prints one.

// `tail` is as much of the stream's end as could be the start of a message.
pub type Finder { messages: List<List<u8>>, tail: List<u8> = [] }

pub fn Finder.new(messages: [List<u8>]) -> Finder { Finder { messages } }

// Returns true when a message ends in this piece. It may do so again for the same message.
pub fn Finder.feed(edit self, piece: [u8]) -> Bool {
  text = concat([@tail, piece])
  longest = @messages.map(message => message.size).max() else 0
  @tail = copy text.last_items(longest)
  @messages.any(message => text.contains(message))
}
