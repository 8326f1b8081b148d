// Whose Sofa? is a register of what roommates bought together.
import site
import ./screens/belongings { Belongings }

// The page works from any folder of any host.
const config = site.Config { base: "./" }

view Page() {
  <div class="shell">
    <header>
      <a class="brand" href="?">"Whose Sofa?"</a>
    </header>
    <main class="flow"><Belongings/></main>
  </div>
}
