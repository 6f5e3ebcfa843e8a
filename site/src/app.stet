// Plenty of Sugar, a puzzle in which a grocer heads off a panic.
import icons { Icon }
import widgets/dialog
import ./board/board { Board }
import ./editor/canvas { Canvas }
import ./editor/editing
import ./editor/heading { Heading }
import ./editor/verdict { Par, Problems }
import ./editor/tools { Tools }
import ./editor/visits { Visits }
import ./keys
import ./panels/counter { Counter }
import ./panels/days_dialog { Days }
import ./panels/help { Help }
import ./panels/ledger { Ledger }
import ./panels/links { LinkNotice, ShareButton, ShareDialog }
import ./panels/roster { Roster }
import ./panels/trace { Trace }
import ./play/current
import ./play/playback
import ./rules/days { days }
import ./rules/game { outcome }
import ./rules/story
import ./screens
import ./shops

claim before shops.delete(_) { dialog.confirm returned true }

var is_choosing_day = false
var is_reading_help = false

view Page() {
  <div class="shopfront" on.keydown={keys.press(event)}>
    <div class="awning"></div>
    <LinkNotice/>
    <main>
      <header>
        <h1>"Plenty of Sugar"</h1>
        <p class="motto">"There’s enough for everybody, provided that nobody thinks otherwise."</p>
        <button class="ghost" on.click={@is_choosing_day = true}>
          <Icon name={icons.calendar_days}/>"Days"
        </button>
        <button class="ghost" on.click={@is_reading_help = true}>
          <Icon name={icons.book_open}/>"Rules"
        </button>
      </header>
      match screens.screen {
        :day(_) | :shop(_, _) => <Play/>
        :opening(id) => <Opening id={id}/>
        :editor(id) => <Editor key={id} id={id}/>
        :checking_link => <CheckingLink/>
      }
    </main>
    if @is_reading_help { <Help on.close={@is_reading_help = false}/> }
    if @is_choosing_day { <Days on.close={@is_choosing_day = false}/> }
    <ShareDialog/>
    <dialog.ConfirmDialog/>
  </div>
}

view Play() {
  <Brief/>
  <section class="stage">
    <Board key={current.name}/>
    <Counter on.choose_day={@is_choosing_day = true}/>
  </section>
  <aside class.closed={outcome(current.game.shop) != :open}>
    <Roster shop={playback.scene.shop}/>
    <Trace/>
    <Ledger shop={playback.scene.shop}/>
  </aside>
}

view Opening(id: Int) {
  design = shops.get(id) else return

  <section class="stage opening">
    <h2>{design.title}</h2>
    <p role="status">"Finding the best play…"</p>
    <EditButton id={id}/>
  </section>
}

view CheckingLink() {
  <section class="stage opening">
    <p class="muted">"A hard shop may take a few seconds. Days and Rules work meanwhile."</p>
  </section>
}

view EditButton(id: Int) {
  <button on.click={screens.open_editor(id)}><Icon name={icons.pencil}/>"Edit"</button>
}

view Editor(id: Int) {
  <section class="brief">
    <p class="day">"Editing your shop"</p>
    <Heading/>
    <dl class="score single">
      <div><dt>"For three stars"</dt><dd aria-live="polite"><Par/></dd></div>
    </dl>
    <div class="actions">
      <button class="primary" disabled={editing.playable is none} on.click={screens.open_shop(id)}>
        <Icon name={icons.play}/>"Play"
      </button>
      <ShareButton design={editing.playable?.design}/>
    </div>
  </section>
  <section class="stage"><Canvas/><Tools/></section>
  <aside><Visits/><Problems/></aside>
}

view Brief() {
  level = current.game.shop.level

  <section class="brief">
    <p class="day">
      if screens.screen is :day(index) { "Day {index + 1} of {days.size}" } else { "Your shop" }
    </p>
    <h2>{level.title}</h2>
    <p>{level.brief}</p>
    <dl class="score">
      <div><dt>"So far"</dt><dd>{story.cost(current.game.cost())}</dd></div>
      <div><dt>"For three stars"</dt><dd>{story.cost(level.par)}</dd></div>
    </dl>
    if screens.screen is :shop(id, design) {
      <div class="actions">
        <ShareButton design={design}/>
        // After a win, Edit is on the counter.
        if not playback.shows_win { <EditButton id={id}/> }
      </div>
    }
  </section>
}
