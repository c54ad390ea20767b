// The paths of a site's pages and sections, which form a tree.
import error

pub const max_bytes = 1_024
pub const max_depth = 32

// A path has one spelling, with a slash at each end, as in "/docs/intro/". The last slash makes a
// section's path a prefix of just the paths inside it, so that "/doc/" doesn't cover "/docs/".
// Old data has any escapes (see upgrade.stet), so this can't require those that `parse` gives.
pub type SitePath = Text where it.starts_with("/") and it.ends_with("/")

// Reads a path as a caller writes it, with or without escapes and the last slash.
pub fn parse(given: Str) -> SitePath? {
  text = try respell(given)
  if text == "/" { return "/" }
  written = text.trim_suffix("/")
  segments = (try written.strip_prefix("/")).split('/').list()
  if written.size > max_bytes or segments.size > max_depth { return none }
  if not segments.all(segment => is_segment(segment)) { return none }
  SitePath.of("{written}/")
}

// Decodes each escape once, except that a name's %, # and ? stay escaped, in capitals.
fn respell(text: Str) -> Text? {
  // After decoding, these would look like an escaped # or ?, and like a plain slash.
  if text.has('#') or text.has('?') or text.upper_ascii().contains("%2F") { return none }
  decoded = try text.percent_decode()
  decoded.replace("%", "%25").replace("#", "%23").replace("?", "%3F")
}

// However two callers escape a page's name, they can't get two paths for it.
pub proof fn escapes_make_no_second_path(one: Str, other: Str) {
  require one.percent_decode() == other.percent_decode()

  claim if parse(one) is some(first) and parse(other) is some(second) { first == second }
}

// Like `parse`, but fails with a 400 for the request's field "path".
pub fn from_request(text: Str) -> SitePath {
  error.check_field("path", parse(text), "must be a path such as /docs/intro")
}

// This refuses what a worker could take for a second spelling of another path.
fn is_segment(segment: Str) -> Bool {
  segment is not "" | "." | ".." and not segment.bytes.any(byte => byte is 0..=31 | 127 | '\\')
}

// Returns the path as callers and workers see it, without the last slash.
pub fn show(path: SitePath) -> Text {
  if path == "/" { path } else { path.trim_suffix("/") }
}

// Whether rebuilding `section` also rebuilds `path`. A path covers itself.
pub fn covers(section: SitePath, path: SitePath) -> Bool { path.starts_with(section) }

// Returns the paths that cover this one, from itself up to the root.
pub fn lineage(path: SitePath) -> List<SitePath> {
  claim result.first() == path
  claim every section in result { covers(section, path) }
  claim every section: SitePath {
    if covers(section, path) { result.has(section) }
  }

  var found = List<SitePath>()
  for at in reverse 0..path.size {
    invariant if at == path.size { found.is_empty() } else { found.first() == path }
    invariant every section: SitePath {
      if covers(section, path) and section.size > at { found.has(section) }
    }

    if path[at] == '/' { found.push(path[..at + 1]) }
  }

  found
}

// Returns the section that this path is directly inside, or none for the root.
pub fn parent(path: SitePath) -> SitePath? {
  claim if result is some(section) { section != path and covers(section, path) }
  claim every above: SitePath {
    if above != path and covers(above, path) { result is some(section) and covers(above, section) }
  }

  last_slash = try path[..path.size - 1].find_last('/')
  path[..last_slash + 1]
}
