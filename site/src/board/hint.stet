// An arrow for the move that's suggested.
import ../rules/handling { ends }
import ../rules/shop { Move, Shop }
import ./layout { middle }

pub view HintArrow(shop: Shop, move: Move) {
  (source, target) = ends(shop, move) else return
  (from, to) = (middle(source), middle(target))

  <g class="hint">
    <marker id="arrowhead" viewBox="-9 -6 12 12" markerWidth="5" markerHeight="5" orient="auto">
      <path d="M2 0L-8 5V-5Z"/>
    </marker>
    <circle cx={from.x} cy={from.y} r="13"/>
    <line x1={from.x} y1={from.y} x2={to.x} y2={to.y} marker-end="url(#arrowhead)"/>
  </g>
}
