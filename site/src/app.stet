import ./chart/charts { Charts }

view Page() {
  <main>
    <header class="masthead">
      <hgroup>
        <h1>"Trend Line With Knots"</h1>
        <p>"Bend a line through your data, and let withheld points say which bends are earned."</p>
      </hgroup>
    </header>
    <section class="panel workbench" aria-label="Charts"><Charts/></section>
  </main>
}
