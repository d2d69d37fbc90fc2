import site
import ./views/gallery { Gallery }

const config = site.Config { base: "./" }

view Page() {
  <div class="app">
    <header class="masthead">
      <h1><Logo/>"Icons Too Much Alike"</h1>
    </header>
    <main class="panel"><Gallery/></main>
  </div>
}

view Logo() {
  <svg class="logo" viewBox="0 0 32 24" fill="none" stroke-width="3" aria-hidden="true">
    <circle class="first-ink" cx="12" cy="12" r="9.5" stroke="currentColor"/>
    <rect class="second-ink" x="11" y="3" width="18" height="18" rx="6" stroke="currentColor"/>
  </svg>
}
