// A console for rehearsing a charity's giving day.
import widgets/tooltips
import ./views/top_bar { TopBar }
import ./views/totals { Totals }

view Page() {
  <div>
    <TopBar/>
    <main>
      <Totals/>
    </main>
    <tooltips.Tooltips/>
  </div>
}
