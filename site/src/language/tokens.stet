// Splits a chart's text into words and signs, and hands them to the parsers one at a time.
import scan
import unicode

// Lines count from 1, and `start` counts bytes from the beginning of the line.
pub data Token { text: Text, line: Size, start: Size }

// What's wrong with some text, and the token to point at.
pub data Mistake { message: Text, at: Token }

const word_bytes = ascii_set_where(c => c is 'a'..='z' | 'A'..='Z' | '0'..='9' | '_')
const long_signs: List<Text> = ["->", "==", "!=", "<=", ">="]

const keywords: List<Text> = [
  "state", "parallel", "column", "entry", "exit", "on", "off", "raise", "deep", "history",
  "var", "button", "sensor", "signal", "in", "not", "and", "or",
]

pub type Reader { pub readonly tokens: List<Token>, pub readonly position: Size = 0 }

pub fn Reader.new(text: Str) -> Reader {
  var tokens = List<Token>()
  for index, line in text.lines() {
    var scanner = scan.new(line, scan.Comments { line: "#" })
    while scanner.skip_to_token() is not none {
      start = scanner.offset()
      skip_token(edit scanner)
      tokens.push(Token { text: scanner.text_since(start), line: index + 1, start })
    }
  }

  Reader { tokens }
}

fn skip_token(edit scanner: scan.Scanner) {
  if not scanner.eat_while(word_bytes).is_empty() { return }
  for sign in long_signs {
    if scanner.eat(sign) { return }
  }

  _ = scanner.next()
}

pub fn Reader.is_at_end(self) -> Bool { @position >= @tokens.size }

// The next token's text, which is empty at the end.
pub fn Reader.peek(self) -> Str {
  if @is_at_end() { "" } else { @tokens[@position].text }
}

// The token that was read last.
pub fn Reader.previous(self) -> Token { @tokens[@position - 1] }

pub fn Reader.eat(edit self, text: Str) -> Bool {
  if @peek() != text { return false }
  @position += 1
  true
}

pub fn Reader.demand(edit self, text: Str) {
  if not @eat(text) { fail @expected("“{text}”") }
}

pub fn Reader.is_at_digits(self) -> Bool { @peek().bytes.first()?.is_digit() else false }

pub fn Reader.digits(edit self) -> Token {
  if not @is_at_digits() { fail @expected("a number") }
  @position += 1
  @previous()
}

pub fn Reader.name(edit self, what: Str) -> Token {
  if @stray_letter() is some(letter) {
    fail Mistake {
      message: "A name may only have the letters A to Z in either case, digits and underscores, so it can't have “{letter.text}”.",
      at: letter,
    }
  }

  is_word = @peek().bytes.first() is some(first) and word_bytes.has(first)
  if not is_word or @is_at_digits() or keywords.has(@peek()) { fail @expected(what) }
  @position += 1
  @previous()
}

// A letter or an accent that no name may have, in the word that comes next. It's a token of its
// own, so `Tür` would otherwise be read as the name `T`.
fn Reader.stray_letter(self) -> Token? {
  first = try @tokens.get(@position)
  if first.is_stray_letter() { return first }

  second = try @tokens.get(@position + 1)
  is_joined = second.line == first.line and second.start == first.start + first.text.size
  if word_bytes.has(first.text[0]) and is_joined and second.is_stray_letter() {
    second
  } else {
    none
  }
}

fn Token.is_stray_letter(self) -> Bool {
  not word_bytes.has(@text[0]) and @text.chars.any(unicode.is_word_char)
}

pub fn Reader.expected(self, what: Str) -> Mistake {
  if @tokens.get(@position) is some(next) {
    return Mistake { message: "Expected {what}, but found “{next.text}”.", at: next }
  }

  last = @tokens.last() else Token { text: "", line: 1, start: 0 }
  Mistake { message: "Expected {what}, but the text ends here.", at: last }
}

// All that has been read since the position `start`, evenly spaced.
pub fn Reader.text_since(self, start: Size) -> Text {
  @tokens[start..@position].map(token => token.text).join(" ").replace("( ", "(").replace(" )", ")")
}
