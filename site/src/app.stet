import widgets/toasts { ToastList }
import widgets/tooltips { Tooltips }
import ./audio/speakers { BrowserSpeakers, Speakers }
import ./controls/bars { PickedBars }
import ./controls/keys
import ./controls/masthead { Masthead }
import ./controls/settings { Settings }
import ./controls/toolbox { Hint, Toolbox }
import ./controls/transport { Ledger, Transport }
import ./scene/scene { Scene }
import ./state/player

// No click, preview or background sound can be added without water to make it.
claim never uses Speakers.play except [player.sound]

with Speakers = BrowserSpeakers {}

view Page() {
  <div class="page light" on.keydown={keys.press(event)}>
    <Masthead/>
    <Toolbox/>
    <main class="stage">
      <p class="turn-phone">"Turn your phone sideways for larger tiles."</p>
      <div class="picture"><Scene/><PickedBars/><Ledger/></div>
      <Transport/>
      <Hint/>
    </main>
    <Settings/>
    <ToastList/>
    <Tooltips/>
  </div>
}
