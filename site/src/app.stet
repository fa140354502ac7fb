// Whose Lamb Is This: a game about getting ewes to adopt lambs, by smell.
import widgets/dialog
import widgets/toasts
import ./hand
import ./night_screen { NightScreen }
import ./screens
import ./summer_screen { SummerScreen }
import ./title_screen { TitleScreen }

view Page() {
  <main
    class={if screens.screen == :summer { "light" } else { "dark" }}
    on.keydown.escape={hand.escape()}
  >
    match screens.screen {
      :title => <TitleScreen/>
      :night => <NightScreen/>
      :summer => <SummerScreen/>
    }
    <toasts.ToastList/>
    <dialog.ConfirmDialog/>
  </main>
}
