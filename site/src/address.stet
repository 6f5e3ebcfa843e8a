// The link in the page's address. Its shop is after the "#", which a browser sends to no server.
import browser
import router

const marker = "shop="

// This takes its place once the player has opened something else. It's in the address so that a
// reload knows that too.
const add_only_marker = "add="

// Anything after the "#" counts as a link, so that one that's damaged gets its notice.
pub live has_link = not router.fragment().is_empty()

pub live code: Text? =
  router.fragment().strip_prefix(marker) else router.fragment().strip_prefix(add_only_marker)

// Whether the link's shop is to be opened, and not just added.
pub live asks_to_open = @has_link and not router.fragment().starts_with(add_only_marker)

pub fn link_to(code: Str) -> Text { "{window.origin}{without_link()}#{marker}{code}" }

pub fn make_add_only() {
  if @asks_to_open and @code is some(code) { replace_fragment("#{add_only_marker}{code}") }
}

pub fn remove_link() { replace_fragment("") }

fn without_link() -> Text { router.url.cut('#').0 }

fn replace_fragment(fragment: Str) {
  router.replace(Href.on_this_site("{without_link()}{fragment}") else "/")
}
