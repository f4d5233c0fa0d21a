import widgets/dialog { Dialog }

import ./keys { KeySheet }

pub view HelpDialog(on.close) {
  <Dialog aria-label="How it plays" on.close={on.close()}>
    <h2 tabindex="-1" autofocus>"How it plays"</h2>
    <ol class="lessons">
      <li>
        <b>"Arrange a groove. "</b>
        "The rain crosses the market once a bar, and sounds every open stall. The tiles change color on each beat."
      </li>
      <li>
        <b>"Stretch a tarp. "</b>
        "What's under it falls quiet. A tarp three tiles wide holds three bars of early rain, and then pours three gushes on whatever stands below its spout."
      </li>
      <li>
        <b>"Stack them. "</b>
        "Put a small tarp on a wide one's dotted line, and the first will tip the second."
      </li>
      <li>
        <b>"Count the thunder. "</b>
        "After four claps the downpour breaks, and every tarp overflows. If you need longer to get ready, press Stay here."
      </li>
    </ol>
    <h2>"Keys"</h2>
    <p>"In the market, the arrows move, Enter uses the tool, and Shift with an arrow drags."</p>
    <KeySheet/>
    <footer><button on.click={on.close()}>"Close"</button></footer>
  </Dialog>
}
