import widgets/toasts
import ./hand
import ./night_screen { NightScreen }

view Page() {
  <main class="dark" on.keydown.escape={hand.escape()}>
    <NightScreen/>
    <toasts.ToastList/>
  </main>
}
