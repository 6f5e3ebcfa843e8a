// The shop's shoppers, with when each arrives, what she needs and whether she's nervous.
import icons { Icon }
import ../board/figures { Face }
import ../rules/design { Arrival, Need, greatest_need, last_arrival, names }
import ../rules/shop { Shopper }
import ./canvas
import ./editing

fn add_shopper() {
  editing.make(:add_shopper)
  canvas.draw_route(editing.customers.size - 1)
}

pub view Visits() {
  visits = editing.design.layout.visits

  <section class="visits panel" tabindex="-1">
    if not visits.is_empty() {
      <div class="captions" aria-hidden="true">
        <span>"Route"</span><span>"Arrives"</span><span>"Needs"</span>
      </div>
    }
    <ul aria-label="Shoppers">
      for who, visit in visits key who {
        <Visitor
          who={who}
          arrives={visit.arrives}
          needs={visit.needs}
          is_nervous={visit.is_nervous}
        />
      }
    </ul>
    <button disabled={visits.size == names.size} on.click={add_shopper()}>
      <Icon name={icons.plus}/>"Add a shopper"
    </button>
  </section>
}

view Visitor(who: Int, arrives: Arrival, needs: Need, is_nervous: Bool) {
  name = names[who]

  <li class="who-{who}">
    <button
      class="plain draw"
      aria-label="Draw {name}’s route"
      aria-pressed={editing.tool == :route(who)}
      on.click={canvas.draw_route(who)}
    >
      <svg class="face" viewBox="-27 -31 54 52" aria-hidden="true">
        <Face who={who} shopper={Shopper { cell: none }}/>
      </svg>
      <b>{name}</b>
      <Icon name={icons.pencil}/>
    </button>
    <select
      aria-label="{name} arrives on turn"
      value={arrives}
      on.change={editing.make(:set_arrival(who, value))}
    >
      for turn in 0..=last_arrival { <option value={turn}>"{turn}"</option> }
    </select>
    <select
      aria-label="Bags that {name} needs"
      value={needs}
      on.change={editing.make(:set_need(who, value))}
    >
      for bags in 1..=greatest_need { <option value={bags}>"{bags}"</option> }
    </select>
    <label class="nervous">
      <input
        type="checkbox"
        role="switch"
        aria-label="Nervous: {name}"
        checked={is_nervous}
        on.change={editing.make(:set_nervous(who, checked))}
      />
      "Nervous"
    </label>
    <button class="ghost icon" aria-label="Remove {name}" on.click={editing.remove_shopper(who)}>
      <Icon name={icons.x}/>
    </button>
  </li>
}
