import icons { Icon }
import widgets/tooltips
import ./views/inspector { Inspector }
import ./views/summary { Summary }
import ./views/timeline { Timeline }

view Page() {
  <div class="app">
    <header class="masthead">
      <hgroup>
        <h1><Icon name={icons.timer_reset}/>"How Stale Is That Mirror"</h1>
        <p>"Find the longest that a release can take to reach each mirror, then shorten it."</p>
      </hgroup>
    </header>
    <main>
      <Summary/>
      <div class="trace"><Timeline/><Inspector/></div>
    </main>
    <tooltips.Tooltips/>
  </div>
}
