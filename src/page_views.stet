// Reads a marked web page back, to see what its views of the old and the new version show.
import ./redline { Version }
import ./wording

table view_id(version: Version) -> Str {
  :before => "old"
  :after  => "new"
}

// The tags and the classes, such as "del" and ".note", that the page's own style hides in a view.
fn hidden_in(page: Str, version: Version) -> List<Str>? {
  rule = try page.cut_text("#{view_id(version)}:checked ~ main :is(").1
  (selectors, effect) = rule.cut(')')
  if not (try effect).starts_with(" \{ display: none; }") { return none }
  selectors.split_text(", ")
}

fn is_hidden(tag: Str, selectors: [Str]) -> Bool {
  classes = tag.cut_text("class='").1?.cut('\'').0 else ""
  selectors.has(tag.cut(' ').0)
    or classes.words().any(name => selectors.any(selector => selector.strip_prefix(".") == name))
}

fn unescape(text: Str) -> Text {
  text
    .replace("&lt;", "<")
    .replace("&gt;", ">")
    .replace("&quot;", "\"")
    .replace("&#39;", "'")
    .replace("&amp;", "&")
}

// Returns the text below the header, or none if the markup is broken.
fn shown(page: Str, version: Version) -> Text? {
  selectors = try hidden_in(try page.cut_text("<style>").1, version)
  (body, some(_)) = (try page.cut_text("<main>").1).cut_text("</main>") else return none

  // Each element that's open, and whether it or one around it is hidden.
  var open = List<(Str, Bool)>(), text = "", rest = body
  loop {
    (content, after_content) = rest.cut('<')
    is_in_hidden = open.last()?.1 else false
    if not is_in_hidden { text.add(content) }

    (tag, after_tag) = (after_content else break).cut('>')
    rest = try after_tag
    if tag.strip_prefix("/") is some(name) {
      if (try open.pop()).0 != name { return none }
    } else {
      open.push((tag.cut(' ').0, is_in_hidden or is_hidden(tag, selectors)))
    }
  }

  if open.is_empty() { unescape(text) } else { none }
}

// Whether the page's view of a version shows exactly the words of `original`.
pub fn yields(page: Str, version: Version, original: Str) -> Bool {
  shown(page, version) is some(text) and wording.gives_back(text, original)
}
