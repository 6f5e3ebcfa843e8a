// The shop, seen from above.
import ../play/hand
import ../play/hinting
import ../play/playback
import ../play/watching
import ../rules/shop { Shop }
import ./carrying { Load }
import ./figures { Counts, Lady, Stock, Thought }
import ./flight { Flight }
import ./handles { Handles }
import ./hint { HintArrow }
import ./layout { frame, is_next_in, place_of }
import ./routes { Routes, Stops }
import ./scenery { Scenery }
import ./sightlines { BlindSpots, Foresight, ViewFrom, Sightlines, glance_in }

// In a small window, the panels that ask things of the board may be a long way from it.
pub fn bring_into_view() { Window.scroll_into_view("board") }

pub view Board() {
  (scene, forecast) = (playback.scene, hand.forecast)
  shop = scene.shop
  outer = frame(shop.level.floor)
  is_panic = scene.event is :panicked(_, _)

  // A move that's being aimed is drawn as if it had been made.
  arranged = if forecast is some(next) { next.scenes[0].shop } else { shop }

  <svg
    id="board"
    viewBox="{outer.left} {outer.top} {outer.width} {outer.height}"
    role="group"
    aria-label="The shop"
  >
    <Scenery floor={shop.level.floor} customers={shop.level.customers}/>
    <Handles/>
    <g class="actors" aria-hidden="true">
      <g class="markings" class.faded={is_panic}><Routes shop={shop}/></g>
      <Stock shelves={arranged.shelves} screens={arranged.screens}/>
      if watching.eye is some(eye) {
        <ViewFrom shop={shop} eye={eye} is_alarming={watching.prospect?.is_alarming() else false}/>
      } else if glance_in(scene) is some(glance) {
        if glance.is_alarming { <BlindSpots shop={shop} eye={glance.eye}/> }
        <Sightlines glance={glance}/>
      }
      for who, shopper in shop.shoppers key who {
        <Walker shop={shop} who={who}><Lady who={who} shopper={shopper}/></Walker>
      }
      if forecast is some(next) and watching.eye is none { <Foresight forecast={next}/> }
      <Flight key={scene.event} scene={scene}/>
      if hinting.hint is some(:best(move)) { <HintArrow shop={shop} move={move}/> }
      // What has to be read is drawn over everything that stands in the shop.
      <Counts shelves={arranged.shelves}/>
      <g class="markings" class.faded={is_panic and playback.is_rolling}><Stops shop={shop}/></g>
      for who, shopper in shop.shoppers key who {
        <Walker shop={shop} who={who}>
          <Thought needs={shop.level.customers[who].needs} shopper={shopper}/>
        </Walker>
      }
      <Load/>
    </g>
  </svg>
}

// Draws something that goes wherever a shopper does.
view Walker(shop: Shop, who: Int, children: view()) {
  point = place_of(shop, who)

  <g
    class="walker who-{who}"
    class.outside={shop.shoppers[who].cell is none}
    class.next-in={is_next_in(shop, who)}
    style.translate="{point.x}px {point.y}px"
  >
    children()
  </g>
}
