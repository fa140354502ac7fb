import widgets/toasts
import ./game
import ./hand
import ./night_screen { NightScreen }
import ./summer_screen { SummerScreen }

view Page() {
  <main
    class={if game.screen == :summer { "light" } else { "dark" }}
    on.keydown.escape={hand.escape()}
  >
    match game.screen {
      :night => <NightScreen/>
      :summer => <SummerScreen/>
    }
    <toasts.ToastList/>
  </main>
}
