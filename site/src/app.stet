// Plenty of Sugar, a puzzle in which a grocer heads off a panic.
import ./board/board { Board }
import ./panels/counter { Counter }
import ./panels/ledger { Ledger }
import ./panels/roster { Roster }
import ./panels/trace { Trace }
import ./rules/levels { levels }
import ./session

view Page() {
  level = session.game.shop.level

  <div class="shopfront">
    <div class="awning"></div>
    <main>
      <header>
        <h1>"Plenty of Sugar"</h1>
        <p class="motto">"There’s enough for everybody, provided that nobody thinks otherwise."</p>
      </header>
      <section class="brief">
        <p class="day">"Day {session.level_index + 1} of {levels.size}"</p>
        <h2>{level.title}</h2>
        <p>{level.brief}</p>
      </section>
      <section class="stage">
        <Board key={session.level_index}/>
        <Counter/>
      </section>
      <aside>
        <Roster shop={session.scene.shop}/>
        <Trace/>
        <Ledger shop={session.scene.shop}/>
      </aside>
    </main>
  </div>
}
