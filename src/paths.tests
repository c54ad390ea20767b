import random

test "a path has one spelling" {
  expect parse(each("/docs/intro", "/docs/intro/")) == "/docs/intro/"
  expect parse("/") == "/"
  expect parse("/café/a b/v1.2") == "/café/a b/v1.2/"
}

test "what could name another path is refused" {
  expect parse(
    each("", "docs", "//", "/a//", "/a//b", "/.", "/a/../b", "/a\\b", "/a?b", "/a#b", "/a\n")
  ) is none
}

test "a path may be as long and as deep as the limits" {
  expect parse("/" + "a".repeat(1_023)) is not none
  expect parse("/" + "a".repeat(1_024)) is none
  expect parse("/a".repeat(32)) is not none
  expect parse("/a".repeat(33)) is none
}

test "each escape is decoded once, and only those of #, % and ? stay" {
  for (given, path) in [
    ("/caf%C3%a9/%63/", "/café/c/"),
    ("/what%3f", "/what%3F/"),
    ("/c%23", "/c%23/"),
    ("/100%25", "/100%25/"),
    ("/%2541", "/%2541/"),
    ("/%25%34%31", "/%2541/"),
    ("/a%252fb", "/a%252fb/"),
    ("/a%20b", "/a b/"),
    ("/a+b", "/a+b/"),
    ("/a%2Bb", "/a+b/"),
  ] {
    expect parse(given) == path
  }
}

test "a broken escape, an escaped slash and what isn't UTF-8 are refused" {
  expect parse(each("/100%", "/a%4", "/a%4g", "/a%+1", "/%%34%31", "/a%4/1")) is none
  expect parse(each("/docs%2Fa", "/docs%2f", "%2F", "%2Fdocs")) is none
  expect parse(each("/a%FF", "/caf%C3", "/caf%C3/%A9", "/%C0%AF", "/%ED%A0%80")) is none
}

test "the rules and the limits apply to the decoded path" {
  expect parse(each("/docs/%2e%2e", "/docs/.%2E", "/%2e", "/a%5Cb", "/a%00", "/a%7f")) is none
  expect parse("/" + "%61".repeat(1_023)) is not none
  expect parse("/" + "%61".repeat(1_024)) is none
  expect parse("/" + "%25".repeat(341)) is not none
  expect parse("/a" + "%25".repeat(341)) is none
}

test "a path is shown as it was written" {
  written = each("/", "/docs", "/docs/intro")
  expect parse(written) is some(path) and show(path) == written
}

// Names are made of these. Some look like escapes, and some look like each other.
const pieces: List<Text> = [
  "a",
  "A",
  "é",
  "e\u{301}",
  "日",
  "🙂",
  " ",
  "+",
  ".x",
  "#",
  "?",
  "%",
  "25",
  "2F",
  "3f",
  "41",
  "%2e",
]

// Returns the real names of a page and of the sections above it, from the top down.
fn draw_names(edit rng: random.Rng) -> List<Text> {
  List.filled_by(1 + rng.below(3), _ => {
    List.filled_by(1 + rng.below(3), _ => pieces[rng.below(pieces.size)]).join("")
  })
}

// Writes a path for these names. It escapes what it has to, and any character that it's told to.
fn spell(names: [Text], should_escape: fn() -> Bool, in_capitals: fn() -> Bool) -> Text {
  var written = ""
  for name in names {
    written.add("/")
    for letter in name.chars {
      if letter is not '#' | '%' | '?' and not should_escape() {
        written.push_char(letter)
        continue
      }

      for byte in "{letter}".bytes {
        written.add("%")
        for digit in byte.hex(2).chars {
          written.add(if in_capitals() { "{digit}".upper_ascii() } else { "{digit}".lower_ascii() })
        }
      }
    }
  }

  written
}

fn read_at_random(names: [Text], seed: u64) -> SitePath? {
  var escapes = random.new(seed), capitals = random.new(seed +% 1)
  parse(spell(names, () => escapes.below(2) == 0, () => capitals.below(2) == 0))
}

test "however a path is escaped, it's shown in one spelling, which names it again" (seed: u64) {
  var rng = random.new(seed)
  names = draw_names(edit rng)
  path = read_at_random(names, seed) else panic("a good path was refused")
  expect show(path) == spell(names, should_escape: () => false, in_capitals: () => true)
  expect parse(show(path)) == path
}

test "however two paths are escaped, one covers the other just if its page does" (seed: u64) {
  var rng = random.new(seed)
  outer = draw_names(edit rng)
  inner = (outer.first_items(rng.below(4)) + draw_names(edit rng)).first_items(1 + rng.below(6))
  section = read_at_random(outer, seed) else panic("a good path was refused")
  path = read_at_random(inner, seed +% 2) else panic("a good path was refused")
  expect covers(section, path) == (inner.first_items(outer.size) == outer[..])
}

test "a section covers itself and what's inside it, and not a longer name" {
  expect covers("/docs/", each("/docs/", "/docs/a/", "/docs/a/b/"))
  expect not covers("/docs/", each("/", "/doc/", "/docs2/", "/a/docs/"))
}

expect lineage("/docs/é/") == ["/docs/é/", "/docs/", "/"]
expect lineage("/") == ["/"]
expect parent("/docs/é/") == "/docs/" and parent("/docs/") == "/" and parent("/") is none
