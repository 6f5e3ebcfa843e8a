// Offers a link that holds a whole shop, and checks one that has come.
import ./address
import ./rules/code { code_of, design_in }
import ./rules/design { Design }
import ./screens
import ./searching
import ./shops

pub type Copying = trying | copied | refused
pub data Offer { link: Text, copying: Copying }

// The link that's on show.
pub var offer: Offer? = none

pub action share(design: Design) {
  restart if running

  link = address.link_to(code_of(design))
  @offer = Offer { link, copying: :trying }
  @offer = Offer { link, copying: if await Clipboard.write(link) { :copied } else { :refused } }
}

pub fn close_offer() {
  share.stop()
  @offer = none
}

// What became of the latest link, if it didn't open its shop.
pub type Notice = refused | under_days(id: Int)

pub var notice: Notice? = none

pub fn dismiss_notice() { @notice = none }

task open_link {
  run while address.has_link
  restart on address.code

  @notice = none
  if await playable_shop_in(address.code) is some(design) {
    id = shops.find(design) else shops.add(design)
    if screens.screen == :checking_link { screens.open_shop(id) } else { @notice = :under_days(id) }
  } else {
    @notice = :refused
  }

  // Otherwise a reload would open the link again, and not what was last open.
  address.remove_link()
}

fn playable_shop_in(take link_code: Text?) -> Design? {
  design = try design_in(try link_code)
  await searching.check(design.layout)
  (try searching.playable(design)).design
}
