import ./board/board { Board }
import ./rules/day
import ./sea { Sea }

view Page() {
  <div class="page">
    <Sea>""</Sea>
    <main><div class="shore"><Board village={day.deal(1).village}/></div></main>
  </div>
}
