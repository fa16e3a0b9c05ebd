// Lakefront for Now: develop land in a crater that's filling with rain.
import widgets/toasts
import ./session
import ./views/crater_map { CraterMap }
import ./views/desk { Desk }

view Page() {
  <main class="game light" on.keydown.escape={session.select(none)}>
    <header class="masthead"><h1>"Lakefront " <em>"for Now"</em></h1></header>
    <div class="stage"><CraterMap/></div>
    <Desk/>
    <toasts.ToastList/>
  </main>
}
