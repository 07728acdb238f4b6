// The top of the page.

pub view Masthead() {
  <header>
    <div class="logo" aria-hidden="true">
      for at, letter in ["P", "M", "P", "B"] key at { <span>{letter}</span> }
    </div>
    <hgroup>
      <h1>"Puzzle Magazine Print Bill"</h1>
      <p>"Pick the next issue's puzzles, see what it costs, and find what else fits for free."</p>
    </hgroup>
  </header>
}
