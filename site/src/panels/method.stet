pub view Method() {
  <footer class="method">
    <section>
      <h2>"How a knot is scored"</h2>
      <p>
        "The line is fitted five times, each time without one fold, and then has to predict that "
        "fold. The root mean square of its misses is the withheld error. A knot is useful if it "
        "lowers that, and its gain is more than one standard error."
      </p>
    </section>
    <section>
      <h2>"Sharp and smooth"</h2>
      <p>
        "The pieces always meet. At a sharp knot ◆ the line may turn a corner, and at a smooth one "
        "● its slope carries through. With a knot in focus, the arrow keys move it, Shift makes "
        "the steps finer, and Delete removes it."
      </p>
    </section>
    <section>
      <h2>"The test against luck"</h2>
      <p>
        "It makes up 99 series that lack the knot's bend, from the line without it and that line's "
        "own errors, flipped by a coin. In each, it hunts for the knot's best place. If 5 or more "
        "of them gain as much as your knot does, a useful knot becomes too close to call."
      </p>
    </section>
    <section>
      <h2>"The streak"</h2>
      <p>
        "This is how much of each leftover error carries over to the next row. At 0 none does, and "
        "near 1 the errors stay on one side for long runs, which look like bends. The made-up "
        "noise gets the same streak."
      </p>
    </section>
    <section>
      <h2>"When to doubt it"</h2>
      <p>
        "Hunt long enough and some place will look good by luck, all the more if the noise runs in "
        "streaks, so test it. Streaks can also hide a real bend, and very long ones can still fool "
        "the test. Each knot is judged with the others in place, so two at one bend can both look "
        "needless. Remove them one at a time."
      </p>
    </section>
  </footer>
}
