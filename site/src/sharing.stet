// Links that hold a whole shop. It's after the "#", which a browser sends to no server.
import browser
import router
import ./rules/code { code_of, design_in }
import ./rules/design { Design }
import ./screens
import ./searching
import ./shops

const marker = "shop="

// This takes its place once the player has opened something else. It's in the address so that a
// reload knows that too.
const add_only_marker = "add="

pub type Copying = trying | copied | refused
pub data Offer { link: Text, copying: Copying }

// The link that's on show.
pub var offer: Offer? = none

pub action share(design: Design) {
  restart if running

  link = "{window.origin}{address_without_link()}#{marker}{code_of(design)}"
  @offer = Offer { link, copying: :trying }
  @offer = Offer { link, copying: if await Clipboard.write(link) { :copied } else { :refused } }
}

pub fn close_offer() {
  share.stop()
  @offer = none
}

fn address_without_link() -> Text { router.url.cut('#').0 }

fn replace_fragment(fragment: Str) {
  router.replace(Href.on_this_site("{address_without_link()}{fragment}") else "/")
}

live code: Text? =
  router.fragment().strip_prefix(marker) else router.fragment().strip_prefix(add_only_marker)

pub live is_checking = not router.fragment().is_empty()

// Whether the link's shop is to be opened, and not just added.
pub live is_awaited = @is_checking and not router.fragment().starts_with(add_only_marker)

pub fn stop_awaiting() {
  if @is_awaited and @code is some(code) { replace_fragment("#{add_only_marker}{code}") }
}

// What became of the latest link, if it didn't open its shop.
pub type Outcome = refused | under_days(id: Int)

pub var outcome: Outcome? = none

pub fn dismiss_notice() { @outcome = none }

task open_link {
  run while @is_checking
  restart on @code

  @outcome = none
  if await playable_shop_in(@code) is some(design) {
    id = shops.find(design) else shops.add(design)
    if @is_awaited { screens.open_shop(id) } else { @outcome = :under_days(id) }
  } else {
    @outcome = :refused
  }

  // Otherwise a reload would open the link again, and not what was last open.
  replace_fragment("")
}

fn playable_shop_in(take link_code: Text?) -> Design? {
  design = try design_in(try link_code)
  await searching.check(design.layout)
  (try searching.playable(design)).design
}
