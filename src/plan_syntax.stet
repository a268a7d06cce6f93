// A plan is JSON that may have comments. The JSON library reads those, but words its errors as if
// it didn't.
import json
import scan
import system

pub fn parse_commented_json(source: [u8]) -> json.Doc {
  json.parse_with(source, json.Options { allow_comments: true }) catch e {
    reason = if find_unclosed_comment(source) is some(start) {
      "the comment at line {start.line}, column {start.column} is never closed"
    } else {
      e.reason.unquoted().replace(", which doesn't allow comments", "")
    }

    fail json.Error { ..e, reason: system.unquoted_line(reason) }
  }
}

const line_ends = ascii_set("\r\n")
const string_stops = ascii_set("\"\\\r\n")

// Returns where a `/*` with no `*/` begins. One in a string or another comment doesn't count.
fn find_unclosed_comment(source: [u8]) -> scan.Position? {
  decoded = source.utf8_lossy()
  text = decoded.trim_prefix("\u{feff}")  // An editor gives a byte-order mark no column.
  var scanner = scan.new(text)
  loop {
    start = scanner.offset()
    if scanner.eat("/*") {
      _ = scanner.eat_until_text("*/")
      if not scanner.eat("*/") { return scan.position(text, start) }
    } else if scanner.eat("//") {
      _ = scanner.eat_until_one_of(line_ends)
    } else if (try scanner.next()) == '"' {
      skip_rest_of_string(edit scanner)
    }
  }
}

// This stops at the line's end, so that a missing quote doesn't turn later strings inside out.
fn skip_rest_of_string(edit scanner: scan.Scanner) {
  loop {
    _ = scanner.eat_until_one_of(string_stops)
    if scanner.next() != '\\' { return }
    _ = scanner.next()
  }
}
