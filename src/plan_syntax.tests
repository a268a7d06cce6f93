import ./plan { parse_plan }
import ./samples { refusal_of, replace_once, village_json }

test "wherever a comment is left open, the error says so, and where it begins" {
  lines = village_json().lines().map(line => "{line}")
  for i, line in lines {
    for at in 0..=line.size {
      before = line[..at]
      edited = lines[..i] + ["{before}/* {line[at..]}"] + lines[i + 1..]
      message = refusal_of(edited.join("\n"))
      if before.has('/') {
        expect message == "accepted"  // It's inside a comment already.
      } else if before.count(`"`) == 1 {
        expect message.contains("isn't allowed here")  // It's inside a name.
      } else {
        expect message == "the comment at line {i + 1}, column {at + 1} is never closed"
      }
    }
  }
}

test "an open comment is found past closed ones, other mistakes and other encodings" {
  expect refusal_of("/* a */ /*/") == "the comment at line 1, column 9 is never closed"
  expect refusal_of("\{\"a: 1,\n\"b\": /* 2") == "the comment at line 2, column 6 is never closed"
  expect refusal_of("\u{feff}/* a") == "the comment at line 1, column 1 is never closed"
  expect refusal_of(concat(["/* 20 ", [0xb0], "C"])).ends_with("is never closed")
}

test "a slash that begins no comment is just called a slash" {
  expect refusal_of("[1/2]") == "must be JSON, but has a '/' at byte 2"
  expect refusal_of(`["\u/*"]`) == "must be JSON, but has a '/' at byte 4"
  expect refusal_of(`["\"/*" /]`) == "must be JSON, but has a '/' at byte 8"
}

// What can begin or end a comment, or hide the marks that do.
table Mark     | spelling: Str {
  slash        | "/"
  star         | "*"
  open         | "/*"
  close        | "*/"
  line_comment | "//"
  line_feed    | "\n"
  line_return  | "\r"
  quote        | `"`
  backslash    | `\`
  escape       | `\u`
}

fn spelled(marks: [Mark]) -> Text { marks.map(mark => mark.spelling).join("") }

test "an error only blames a comment if closing it would help" (marks: List<Mark>, place: u16) {
  var source = village_json()
  source.insert(place % (source.size + 1), spelled(marks))
  message = refusal_of(source)
  if message.contains("comment") {
    expect message.ends_with("is never closed")
    expect not refusal_of(source + " */").contains("comment")
  }
}

test "a plan that only lacks a comment's end is always told so" (marks: List<Mark>) {
  source = village_json() + each("", "/*", "//") + spelled(marks)
  if refusal_of(source) != "accepted" and refusal_of(source + " */") == "accepted" {
    expect refusal_of(source).ends_with("is never closed")
  }
}

test "a comment that's left open hides a gas factor, if a later one closes it" {
  hidden = `/* metered "gas_factor": 0.85, /* Haldane's */`
  source = replace_once(village_json(), `// "gas_factor": 0.85,`, hidden)
  expect parse_plan(source).gas_factor == 1.0
}
