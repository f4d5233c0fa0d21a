import widgets/tooltips { Tooltips }
import ./controls/keys
import ./controls/masthead { Masthead }
import ./controls/toolbox { Hint, Toolbox }
import ./scene/scene { Scene }

view Page() {
  <div class="page light" on.keydown={keys.press(event)}>
    <Masthead/>
    <Toolbox/>
    <main class="stage">
      <Scene/>
      <Hint/>
    </main>
    <Tooltips/>
  </div>
}
