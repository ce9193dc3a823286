// A Sheet of Square Ice: a puzzle about where the hydrogens sit.
import ./board { Board }
import ./game { Game }
import ./generator { generate }
import ./level { SheetName }

var game = Game(generate(SheetName { level: :glacier, number: 1 }))

view Page() {
  <main class="dark">
    <header><h1>"A Sheet of Square Ice"</h1></header>
    <div class="stage"><Board game={@game}/></div>
  </main>
}
