// The dialog for choosing a day, or one of the player's own shops.
import ../progress
import ../rules/days { days }
import ../screens
import ./plan { Plan, Stars }
import ./titled_dialog { TitledDialog }
import ./your_shops { YourShops }

pub view Days(on.close) {
  <TitledDialog
    heading="Choose a day"
    class="chooser"
    aria-label="Choose a day"
    on.close={on.close()}
  >
    <ol class="days choices">
      for index, day in days key index {
        <li>
          <button
            class="plain choice"
            aria-current={screens.screen == :day(index)}
            on.click={
              screens.open_day(index)
              on.close()
            }
          >
            <Plan floor={day.floor} customers={day.customers}/>
            <b>"{index + 1}. {day.title}"</b>
            <Stars earned={progress.stars_for(day.title)}/>
          </button>
        </li>
      }
    </ol>
    <YourShops on.choose={on.close()}/>
  </TitledDialog>
}
