// Whose Lamb Is This: a game about getting ewes to adopt lambs, by smell.
import widgets/dialog
import widgets/toasts
import ./autumn_screen { AutumnScreen }
import ./hand
import ./help { Help }
import ./night_screen { NightScreen }
import ./screens
import ./summer_screen { FlockSummerScreen, SummerScreen }
import ./title_screen { TitleScreen }

view Page() {
  <main
    class={if screens.screen is :title | :night { "dark" } else { "light" }}
    on.keydown.escape={hand.escape()}
    on.keydown={if screens.screen == :night { help.press(event) }}
  >
    match screens.screen {
      :title => <TitleScreen/>
      :night => <NightScreen/>
      :summer => <SummerScreen/>
      :flock_summer(flock) => <FlockSummerScreen flock={flock}/>
      :autumn(flock) => <AutumnScreen flock={flock}/>
    }
    <Help/>
    <toasts.ToastList/>
    <dialog.ConfirmDialog/>
  </main>
}
