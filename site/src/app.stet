import ./views/strip { Strip }
import ./views/summary { Summary }
import ./views/top_bar { TopBar }

view Page() {
  <div class="viewer dark">
    <TopBar/>
    <main>
      <Summary/>
      <Strip/>
    </main>
  </div>
}
