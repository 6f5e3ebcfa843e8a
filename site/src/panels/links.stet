// What the page shows of a link that's being shared, or opened.
import icons { Icon }
import ../address
import ../rules/design { Design }
import ../sharing { Copying }
import ../shops
import ./titled_dialog { TitledDialog }

// `design` is none if the shop can't be played.
pub view ShareButton(design: Design?) {
  <button disabled={design is none} on.click={sharing.share(design else return)}>
    <Icon name={icons.link}/>"Share"
  </button>
}

table report(copying: Copying) -> Str {
  :trying  => "Copying the link…"
  :copied  => "The link is copied. It holds the whole shop."
  :refused => "This browser wouldn’t copy the link, so copy it from here."
}

pub view ShareDialog() {
  offer = sharing.offer else return

  <TitledDialog
    heading="Share this shop"
    aria-label="Share this shop"
    on.close={sharing.close_offer()}
  >
    <p role="status">{report(offer.copying)}</p>
    <textarea aria-label="Link" readonly value={offer.link}></textarea>
  </TitledDialog>
}

pub view LinkNotice() {
  if address.has_link {
    <p class="notice alert" role="status">"Checking the shop in that link…"</p>
  } else if sharing.notice == :refused {
    <div class="notice alert danger" role="alert">
      <span>"That link isn't a shop that can be played."</span><Dismiss/>
    </div>
  } else if sharing.notice is some(:under_days(id)) and shops.get(id) is some(design) {
    <div class="notice alert" role="status">
      <span>"“{design.title}”, from that link, is under Days."</span><Dismiss/>
    </div>
  }
}

view Dismiss() {
  <button class="ghost small" on.click={sharing.dismiss_notice()}>"Dismiss"</button>
}
