// Where all the bags are.
import ../board/figures { Bag }
import ../rules/shop { Shop, in_baskets, on_shelves, sold }
import ../rules/story

pub view Ledger(shop: Shop) {
  <dl class="ledger panel" aria-label="Stock">
    <Entry label="On shelves" bags={on_shelves(shop.shelves)}/>
    <Entry label="In baskets" bags={in_baskets(shop.shoppers)}/>
    <Entry label="Sold" bags={sold(shop.shoppers)}/>
    <div class="total">
      <dt>"Stock, for {story.shoppers(shop.shoppers.size)}"</dt>
      <dd><b>"{shop.level.floor.stock()}"</b></dd>
    </div>
  </dl>
}

view Entry(label: Str, bags: Int) {
  <div>
    <dt>{label}</dt>
    <dd>
      for _ in 0..bags { <svg viewBox="-12 -16 24 32" aria-hidden="true"><Bag/></svg> }
      <b>"{bags}"</b>
    </dd>
  </div>
}
