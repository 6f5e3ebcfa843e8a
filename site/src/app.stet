import ./board/board { Board }
import ./rules/levels { levels }
import ./rules/shop { Shop }

view Page() {
  <main>
    <h1>"Plenty of Sugar"</h1>
    <Board shop={Shop(Frozen.of(levels[0]))}/>
  </main>
}
