import ./views/map { CityMap }
import ./views/top_bar { TopBar }

view Page() {
  <div class="app">
    <TopBar/>
    <main class="console">
      <section class="middle"><CityMap/></section>
    </main>
  </div>
}
