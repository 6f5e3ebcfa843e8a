// The rules, in pictures.
import widgets/shortcuts
import ../board/figures { DisplayScreen, Lady, SugarShelf, Thought }
import ../keys
import ../rules/shop { Shopper }
import ./titled_dialog { TitledDialog }

pub view Help(on.close) {
  <TitledDialog
    heading="Send everyone home with sugar"
    aria-label="The rules"
    on.close={on.close()}
  >
    <Rule text="Each turn, move one stack or one screen, or wait. Then every shopper takes a step. A shelf holds six bags, and any that don’t fit stay behind.">
      <SugarShelf bags={4}/>
    </Rule>
    <Rule text="At a shelf, a shopper counts the bags on every shelf in sight. If she sees her number, she takes just one. A tag on her route says how many turns away that shelf is.">
      <Example who={0} shopper={Shopper { cell: none }}/>
    </Rule>
    <Rule text="If she sees fewer, she panics, and grabs until she has four. Anyone who sees a basket with two or more bags panics too.">
      <Example who={1} shopper={Shopper { cell: none, basket: 4, is_worried: true }}/>
    </Rule>
    <Rule text="Until she has sugar, a nervous shopper also panics if she sees a bare shelf within two columns and two rows of her.">
      <SugarShelf bags={0}/>
    </Rule>
    <Rule text="Screens and tall racks hide both shelves and baskets. Choose a shopper, or a tile on a route, to see the view from there. The arrow keys go from tile to tile.">
      <DisplayScreen/>
    </Rule>
    <shortcuts.Sheet class="wide-only" commands={keys.commands}/>
  </TitledDialog>
}

view Rule(text: Str, children: view()) {
  <div class="rule">
    <svg viewBox="-55 -64 122 116" aria-hidden="true">children()</svg>
    <p>{text}</p>
  </div>
}

view Example(who: Int, shopper: Shopper) {
  <g class="who-{who}">
    <Lady who={who} shopper={shopper}/><Thought needs={4} shopper={shopper}/>
  </g>
}
