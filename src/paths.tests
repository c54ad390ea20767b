test "a path has one spelling" {
  expect parse(each("/docs/intro", "/docs/intro/")) == "/docs/intro/"
  expect parse("/") == "/"
  expect parse("/café/a b/v1.2") == "/café/a b/v1.2/"
}

test "what could name another path is refused" {
  expect parse(
    each("", "docs", "//", "/a//", "/a//b", "/.", "/a/../b", "/a\\b", "/a?b", "/a#b", "/a\n")
  ) is none
}

test "a path may be as long and as deep as the limits" {
  expect parse("/" + "a".repeat(1_023)) is not none
  expect parse("/" + "a".repeat(1_024)) is none
  expect parse("/a".repeat(32)) is not none
  expect parse("/a".repeat(33)) is none
}

test "a path is shown as it was written" {
  written = each("/", "/docs", "/docs/intro")
  expect parse(written) is some(path) and show(path) == written
}

test "a section covers itself and what's inside it, and not a longer name" {
  expect covers("/docs/", each("/docs/", "/docs/a/", "/docs/a/b/"))
  expect not covers("/docs/", each("/", "/doc/", "/docs2/", "/a/docs/"))
}

expect lineage("/docs/é/") == ["/docs/é/", "/docs/", "/"]
expect lineage("/") == ["/"]
expect parent("/docs/é/") == "/docs/" and parent("/docs/") == "/" and parent("/") is none
