import widgets/dialog { Dialog }

import ./keys { KeySheet }

pub view HelpDialog(on.close) {
  <Dialog aria-label="How it plays" on.close={on.close()}>
    <h2 tabindex="-1" autofocus>"How it plays"</h2>
    <ol class="lessons">
      <li>
        <b>"Arrange a groove. "</b>
        "The rain crosses the market once a bar, and sounds every open stall. The tiles change color on each beat."
        " As you set out a stall, one drop falls on it so that you can hear it, unless it's under a tarp."
      </li>
      <li>
        <b>"Stretch a tarp. "</b>
        "What's under it falls quiet. A tarp three tiles wide holds three bars of early rain, and then pours three gushes on whatever stands below its spout."
      </li>
      <li>
        <b>"Stack them. "</b>
        "Put a small tarp on a wide one's dotted line, and the first will tip the second."
      </li>
      <li>
        <b>"Bring tarps in as it plays. "</b>
        "Turn on From this bar, and what you do to tarps starts at the bar that's shown, and leaves earlier bars as they were. With it off, a new tarp is up for the whole storm, and the broom takes one away for good."
      </li>
      <li>
        <b>"Time them. "</b>
        "Click a number on the timeline to go to that bar. ▲ marks where a tarp goes up, and ▼ where one comes down and drops its water. A dashed outline is a tarp that's waiting for its bar. To change a tarp's first and last bars, click it with Set bars. Congo Market, in Markets, shows all of this."
      </li>
      <li>
        <b>"Count the thunder. "</b>
        "After four claps the downpour breaks, and every tarp that's up overflows. If you need longer to get ready, press Stay here."
      </li>
    </ol>
    <h2>"Keys"</h2>
    <p>
      "In the market, the arrows move, Enter uses the tool, and Shift with an arrow drags. After picking a tarp, Tab goes to its bars. On the timeline, the arrows go from bar to bar."
    </p>
    <KeySheet/>
    <footer><button on.click={on.close()}>"Close"</button></footer>
  </Dialog>
}
