// The game's shoppers, and how each of them is getting on.
import ../board/board
import ../board/figures { Face }
import ../play/watching
import ../rules/shop { Shop }
import ../rules/stops { next_stop }
import ../rules/story
import ../session

pub view Roster(shop: Shop) {
  <ul class="roster panel" aria-label="Shoppers">
    for who, customer in shop.level.customers key who {
      shopper = shop.shoppers[who]
      <li>
        <button
          class="plain who-{who}"
          aria-pressed={watching.watched == :shopper(who)}
          on.click={
            session.watch(:shopper(who))
            board.bring_into_view()
          }
        >
          <svg viewBox="-27 -31 54 52" aria-hidden="true"><Face who={who} shopper={shopper}/></svg>
          <span class="name">
            <b>{customer.name}</b>
            if customer.is_nervous { " "<small>"Nervous"</small> }
          </span>
          <span class="news" class.danger={shopper.is_worried}>{story.news(shop, who)}</span>
          if next_stop(shop, who) is some(stop) { <span class="due">"in {stop.turns}"</span> }
        </button>
      </li>
    }
  </ul>
}
