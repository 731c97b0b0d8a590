// Splits one line of a world file into words, and reads them from left to right.

// What's wrong with a line, in words for its author.
pub data BadLine { message: Text }

// A word in quotes is always a name, even if it's spelled like a keyword or a number.
type Word { text: Str, is_quoted: Bool }

pub type Words { words: List<Word>, position: Size = 0 }

const spaces = ascii_set(" \t")
const word_ends = ascii_set(" \t\"#,+")

// `+` and `,` are words of their own, and `#` starts a comment.
pub fn Words.new(line: Str) -> Words {
  var words = List<Word>(), rest = line
  loop {
    rest = rest[rest.skip(0, spaces)..]
    if rest.is_empty() or rest.starts_with("#") { return Words { words } }

    if rest.strip_prefix("\"") is some(quoted) {
      (text, some(after)) = quoted.cut('"') else fail BadLine { message: "a quote isn't closed" }
      words.push(Word { text, is_quoted: true })
      rest = after
    } else {
      end = max(rest.find_in(word_ends) else rest.size, 1)
      words.push(Word { text: rest[..end], is_quoted: false })
      rest = rest[end..]
    }
  }
}

pub fn Words.is_done(self) -> Bool { @position >= @words.size }

// Describes a line that has something else where `what` belongs.
pub fn Words.expected(self, what: Str) -> BadLine {
  found = if @words.get(@position) is some(word) {
    "\"{word.text}\""
  } else {
    "the end of the line"
  }

  BadLine { message: "expected {what}, but found {found}" }
}

// Moves past the next word if it's this keyword.
pub fn Words.accept(edit self, keyword: Str) -> Bool {
  is_next = @words.get(@position) is some(word) and not word.is_quoted and word.text == keyword
  if is_next { @position += 1 }
  is_next
}

pub fn Words.keyword(edit self, keyword: Str) {
  if not @accept(keyword) { fail @expected("\"{keyword}\"") }
}

pub fn Words.name(edit self, what: Str) -> Text {
  word = @words.get(@position) else fail @expected(what)
  is_punctuation = not word.is_quoted and (word.text is "+" | "," | "->")
  if is_punctuation or word.text.is_blank() { fail @expected(what) }
  name: Text = word.text
  @position += 1
  name
}

// Reads the next word with `parse`, which returns none if it isn't `what`.
pub fn Words.value<T: Plain>(edit self, what: Str, parse: fn(Str) -> T?) -> T {
  word = @words.get(@position) else fail @expected(what)
  if word.is_quoted { fail @expected(what) }
  value = parse(word.text) else fail @expected(what)
  @position += 1
  value
}

pub fn Words.finish(self) {
  if not @is_done() { fail @expected("the end of the line") }
}

fn texts(line: Str) -> List<Text> { Words(line).words.map(word => "{word.text}") }

expect texts("2 ore+1\tcoal -> 1 bar # hot") == ["2", "ore", "+", "1", "coal", "->", "1", "bar"]
expect texts(`Mira's "Épée +1, #2",é`) == ["Mira's", "Épée +1, #2", ",", "é"]
expect texts("  # only a comment").is_empty()
expect texts(`vendor "Mira`) fails BadLine { message: "a quote isn't closed" }

test "a word in quotes isn't a keyword" {
  var words = Words(`"for" for`)
  expect not words.accept("for")
  expect words.name("a name") == "for"
  expect words.accept("for") and words.is_done()
}

test "any text is split or refused" (line: Text) {
  _ = texts(line) catch _ { [] }
}
