// Joins the chunks of a text, which may be cut anywhere, into its words.
import ./marks { opening_size }
import ./wording { has_no_space, is_space_at, words_join }
import ./words { Words, is_space }

// What any core can make of a chunk by itself. The bytes before its first space and after its last
// may be parts of words. If it has no space, it's all head.
pub type Chunk {
  opening: List<u8>,
  head: List<u8>,
  middle: ProofOnly<List<u8>>,
  words: Words,
  tail: List<u8>?,
}
  claim @words.is_right() and @words.source == @middle.word_list()
  claim @tail is none or (is_space_at(@middle, 0) and is_space_at(@middle, @middle.size - 1))
  claim has_no_space(@head) and if @tail is some(tail) { has_no_space(tail) }
  claim @opening == @text().first_items(opening_size)

pub spec fn Chunk.text(self) -> List<u8> {
  if @tail is some(tail) { @head + @middle + tail } else { @head }
}

pub fn Chunk.of(text: [u8]) -> Chunk {
  claim result.text() == text

  opening = text.first_items(opening_size)
  first = text.find_where(is_space)
    else return Chunk { opening, head: text, middle: proof_only([]), words: Words {}, tail: none }
  last = text.find_last_where(is_space) else first
  middle = text[first..=last]
  Chunk {
    opening,
    head: text[..first],
    middle: proof_only(copy middle),
    words: Words.of(middle),
    tail: text[last + 1..].list(),
  }
}

// The chunks so far. `partial` is the word that they've left unfinished, `done` is the text before
// it, and `words` are those of `done`.
pub type Joined {
  pub readonly opening: List<u8> = [],
  pub readonly words: Words = Words {},
  pub readonly done: ProofOnly<List<u8>> = proof_only([]),
  pub readonly partial: List<u8> = [],
}
  claim @words.is_right() and @words.source == @done.word_list()
  claim @done.size == 0 or is_space_at(@done, @done.size - 1)
  claim has_no_space(@partial)
  claim @opening == @text().first_items(opening_size)

pub spec fn Joined.text(self) -> List<u8> { @done + @partial }

// Makes room for this many words.
pub fn Joined.new(room: Size) -> Joined {
  claim result.text() == []

  var joined = Joined {}
  joined.words.codes.reserve(room)
  joined
}

// How much of a joined text is from before its last chunk: this many finished words, and this many
// bytes of the unfinished one.
pub data Earlier { words: Size, partial_bytes: Size }

pub fn Joined.add(edit self, take chunk: Chunk) -> Earlier {
  claim @text() == old @text() + (old chunk).text()

  earlier = Earlier { words: @words.codes.size, partial_bytes: @partial.size }
  @opening.extend(chunk.opening.first_items(opening_size - @opening.size))
  @partial.extend(chunk.head)
  tail = chunk.tail else return earlier

  // The first join is beside a space, so it cuts no word.
  proof words_join(@done, @partial)

  // Nor does the second.
  proof words_join(@done + @partial, chunk.middle)
  @words.add_plainly(@partial)
  @words.append(chunk.words)
  @done = proof_only(@done + @partial + chunk.middle)
  @partial = tail
  Earlier { ..earlier, partial_bytes: 0 }
}

// The text has ended, and so has its last word.
pub fn Joined.finish(take self) -> Words {
  claim result.is_right() and result.source == (old self).text().word_list()

  var words = take @words
  words.add_plainly(@partial)
  words
}
