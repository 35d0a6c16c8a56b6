import ./bowls

view Page() {
  <main class="flow">
    <h1>"Covered Bowls Adrift"</h1>
    <p>"The bowls hold {bowls.deal(1).total} pearls."</p>
  </main>
}
