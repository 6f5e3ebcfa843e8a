// The part of Days that lists the player's own shops.
import icons { Icon }
import widgets/dialog
import ../progress
import ../rules/code { name_of }
import ../rules/days { days }
import ../rules/design { Design, bare_shop, copy_of }
import ../screens
import ../shops
import ./plan { Plan, Stars }

action ask_to_delete(id: Int, title: Str) {
  skip if running

  detail = "Its stars are kept, in case you make it again or open its link."
  if await dialog.confirm(
    "Delete “{title}”?",
    detail: detail,
    accept: "Delete",
    is_destructive: true,
  ) {
    shops.delete(id)
  }
}

pub view YourShops(on.choose) {
  var day_to_copy = screens.last_day

  fn open_shop(id: Int) {
    screens.open_shop(id)
    on.choose()
  }

  fn open_editor(id: Int) {
    screens.open_editor(id)
    on.choose()
  }

  fn start_from(design: Design) { open_editor(shops.add(design)) }

  <section class="your-shops" tabindex="-1">
    <header>
      <h2>"Your shops"</h2>
      <div class="copying">
        <select aria-label="Day to copy" value={edit @day_to_copy}>
          for index, day in days key index {
            <option value={index}>"{index + 1}. {day.title}"</option>
          }
        </select>
        <button on.click={start_from(copy_of(days[@day_to_copy]))}>
          <Icon name={icons.copy_plus}/>"Copy day"
        </button>
      </div>
      <button class="primary" on.click={start_from(bare_shop())}>
        <Icon name={icons.plus}/>"New shop"
      </button>
    </header>
    if shops.ids.is_empty() {
      <p class="muted">"You have none yet. Start with a bare floor, or with a copy of a day."</p>
    }
    <ul class="choices">
      for id in shops.ids {
        design = shops.get(id) else continue
        <li>
          <button
            class="plain choice"
            aria-current={screens.screen.shop_id() == id}
            on.click={open_shop(id)}
          >
            <Plan floor={design.layout.floor()} customers={design.layout.customers()}/>
            <b>{design.title}</b>
            <Stars earned={progress.stars_for(name_of(design.layout))}/>
          </button>
          <div class="actions">
            <button class="ghost small" aria-label="Edit {design.title}" on.click={open_editor(id)}>
              "Edit"
            </button>
            <button
              class="ghost small"
              aria-label="Delete {design.title}"
              on.click={ask_to_delete(id, design.title)}
            >
              "Delete"
            </button>
          </div>
        </li>
      }
    </ul>
  </section>
}
