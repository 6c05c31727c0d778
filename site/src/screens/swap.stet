// Records by hand that a rider on a tour that has started took another bike than was planned.
import icons { Icon }
import widgets/menus { Menu, MenuItem }
import ../office
import ../parts/commit
import ../rules/outlook
import ../rules/trips { Seat }
import ../words

pub view SwapMenu(seat: Seat, name: Str) {
  live spares = outlook.spare_bikes(office.schedule, seat, office.today)

  <Menu class="ghost icon" aria-label="Swap the bike of {name}" data-tip="Swap by hand">
    view label() { <Icon name={icons.arrow_left_right}/> }
    if @spares.is_empty() {
      <MenuItem disabled>"No other bike that fits was free at the pick-up"</MenuItem>
    }
    for number in @spares {
      news = "{name} now has {words.bike(number)}."
      <MenuItem on.click={commit.apply(:swap_bike(seat, number), news)}>
        "Left with {words.bike(number)}"
      </MenuItem>
    }
  </Menu>
}
