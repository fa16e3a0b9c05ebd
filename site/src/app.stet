// Lakefront for Now: develop land in a crater that's filling with rain.
import widgets/toasts
import widgets/tooltips
import ./land/crater { Crater }
import ./land/drainage { Drainage }
import ./rules/game { Game }
import ./rules/weather
import ./session
import ./views/almanac { Almanac }
import ./views/covers
import ./views/crater_map { CraterMap }
import ./views/desk { Desk }
import ./views/help { Help }
import ./views/look_ahead { Legend, LookAhead }
import ./views/new_game { NewGame }
import ./views/waits { WaitQuestion }

// No panel, forecast or piece of advice can look up the weather. Only the game itself does.
claim never uses weather.rain_in except [Game.new, Game.play]

// Nor can any find out a secret by playing a copy of the game, or by surveying the rim again.
claim never uses Game.play except [session.play, session.wait_years, session.game_of]
claim never uses Crater.new except [session.crater_of]
claim never uses Drainage.saddles except [Crater.new]

view Page() {
  var shows_help = false

  <main
    class="game light"
    style.--footer-height="{covers.footer_height}px"
    on.keydown.escape={session.select(none)}
  >
    <header class="masthead">
      <h1>"Lakefront " <em>"for Now"</em></h1>
      <nav>
        <span class="muted">"Crater {session.game.crater_number}"</span>
        <button class="link" on.click={@shows_help = true}>"How to play"</button>
        <button class="link" on.click={new_game.open()}>"New game"</button>
      </nav>
    </header>
    <div class="stage">
      <CraterMap/>
      if session.game.phase != :over { <LookAhead/> }
      <Legend/>
    </div>
    <Desk/>
    <Almanac/>
    if @shows_help { <Help on.close={@shows_help = false}/> }
    <NewGame/>
    <WaitQuestion/>
    <tooltips.Tooltips/>
    <toasts.ToastList/>
  </main>
}
