// Lakefront for Now: develop land in a crater that's filling with rain.
import widgets/toasts
import widgets/tooltips
import ./session
import ./views/almanac { Almanac }
import ./views/crater_map { CraterMap }
import ./views/desk { Desk }
import ./views/look_ahead { Legend, LookAhead }

view Page() {
  <main class="game light" on.keydown.escape={session.select(none)}>
    <header class="masthead"><h1>"Lakefront " <em>"for Now"</em></h1></header>
    <div class="stage">
      <CraterMap/>
      if session.game.phase != :over { <LookAhead/> }
      <Legend/>
    </div>
    <Desk/>
    <Almanac/>
    <tooltips.Tooltips/>
    <toasts.ToastList/>
  </main>
}
