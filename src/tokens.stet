// Splits a procedure into tokens, and shows where a mistake in it is.
import scan

// Something that's wrong with a procedure's text. The offset is in bytes.
pub data Mistake { offset: Size, message: Text }

pub type Kind =
  | number
  | word
  | die  // the d of 4d6
  | symbol
  | line_end  // a line break or a semicolon
  | end

pub data Token { kind: Kind, text: Text, offset: Size }

// Whether a later token begins just where this one ends.
pub fn Token.touches(self, later: Token) -> Bool { later.offset <= @offset + @text.size }

const byte_order_mark = "\u{feff}"  // Some editors begin a file with one.

const blanks = ascii_set(" \t\r")
const digits = ascii_set("0123456789")
const word_characters = ascii_set_where(c => c is 'a'..='z' | 'A'..='Z' | '0'..='9' | '_')

// A symbol has to come before any shorter one that it starts with.
const symbols: List<Text> = [
  "<=",
  ">=",
  "==",
  "!=",
  "<",
  ">",
  "=",
  "+",
  "-",
  "*",
  "/",
  "(",
  ")",
  "\{",
  "}",
  ",",
]

// Consumes one token.
fn read_kind(edit input: scan.Scanner) -> Kind {
  if input.eat("\n") or input.eat(";") { return :line_end }
  if not input.eat_while(digits).is_empty() { return :number }

  is_die = input.rest.get(1) is not some(next) or next.is_digit() or not word_characters.has(next)
  if is_die and (input.eat("d") or input.eat("D")) { return :die }
  if not input.eat_while(word_characters).is_empty() { return :word }

  for symbol in symbols {
    if input.eat(symbol) { return :symbol }
  }

  fail Mistake { offset: input.offset(), message: "this character isn't part of the notation" }
}

// The last token is always an `end`. Comments are left out, and so are line breaks in parentheses.
pub fn split(source: Str) -> List<Token> {
  var input = scan.new(source), tokens = List<Token>(), open_parentheses = 0
  _ = input.eat(byte_order_mark)
  loop {
    input.skip_while(blanks)
    if input.eat("#") { _ = input.eat_until('\n') }
    if input.is_at_end() { break }
    if open_parentheses > 0 and input.eat("\n") { continue }

    offset = input.offset()
    kind = read_kind(edit input)
    text = input.text_since(offset)
    if text == "(" { open_parentheses += 1 }
    if text == ")" { open_parentheses -= 1 }
    tokens.push(Token { kind, text, offset })
  }

  tokens.push(Token { kind: :end, text: "", offset: source.trim_end().size })
  tokens
}

// Writes tokens on one line, with a space wherever the source had a gap.
pub fn quote(tokens: [Token]) -> Text {
  var text = ""
  for index, token in tokens {
    if index > 0 and not tokens[index - 1].touches(token) { text.add(" ") }
    text.add(token.text)
  }

  text
}

// Returns the message, the line that it's about, and a caret under the place.
pub fn Mistake.show(self, source: Str) -> Text {
  visible = source.trim_prefix(byte_order_mark)
  position = scan.position(visible, @offset - (source.size - visible.size))

  // As printed, these would take more than one column.
  line = (visible.lines().get(position.line - 1) else "").replace("\t", " ").replace("\r", " ")
  "line {position.line}: {@message}\n  {line}\n  {" ".repeat(position.column - 1)}^"
}
