import ./season_list { SeasonList }
import ./wheel { Wheel }

view Page() {
  <main class="dark">
    <header>
      <h1>"The Hummingbird Year"</h1>
      <p class="muted">"One turn for each year, and one feather for each day a bird came."</p>
    </header>
    <div class="stage"><Wheel/></div>
    <div class="notes"><SeasonList/></div>
  </main>
}
