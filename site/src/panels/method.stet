pub view Method() {
  <footer class="method">
    <section>
      <h2>"How a knot is scored"</h2>
      <p>
        "The line is fitted five times, each time without one fold, and then has to predict that "
        "fold. The root mean square of its misses is the withheld error. A knot is useful if it "
        "lowers that, and its gain is more than one standard error."
      </p>
    </section>
    <section>
      <h2>"Sharp and smooth"</h2>
      <p>
        "The pieces always meet. At a sharp knot ◆ the line may turn a corner, and at a smooth one "
        "● its slope carries through. With a knot in focus, the arrow keys move it, Shift makes "
        "the steps finer, and Delete removes it."
      </p>
    </section>
    <section>
      <h2>"When to doubt it"</h2>
      <p>
        "Hunt long enough and some place will look good by luck, all the more if the noise runs in "
        "streaks. Each knot is judged with the others in place, so two at one bend can both look "
        "needless. Remove them one at a time."
      </p>
    </section>
  </footer>
}
