import icons { Icon }
import ../../share/load { Symbol }

pub view LoadIcon(symbol: Symbol) {
  live name = match symbol {
    :plug => icons.plug
    :heat => icons.flame
    :cold => icons.snowflake
    :air => icons.fan
    :water => icons.droplets
    :light => icons.lightbulb
    :radio => icons.radio_tower
    :medical => icons.heart_pulse
    :science => icons.telescope
    :cooking => icons.cooking_pot
    :coffee => icons.coffee
    :plants => icons.sprout
    :exercise => icons.dumbbell
    :bathing => icons.shower_head
    :laundry => icons.washing_machine
    :film => icons.clapperboard
    :music => icons.guitar
    :games => icons.gamepad_2
    :internet => icons.wifi
    :tools => icons.wrench
  }

  <span class="load-icon"><Icon name={@name}/></span>
}
