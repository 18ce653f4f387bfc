import ./season_list { SeasonList }
import ./stage { Stage }

view Page() {
  <main class="dark">
    <header>
      <h1>"The Hummingbird Year"</h1>
      <p class="muted">"One turn a year. Tilt the wheel to make each bird flash."</p>
    </header>
    <Stage/>
    <div class="notes"><SeasonList/></div>
  </main>
}
