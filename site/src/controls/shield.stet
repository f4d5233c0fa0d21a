// The second half of a double click would land on whatever a dialog was covering. So a press in or
// around a dialog leaves an unseen shield behind it for a moment. style.css gives its size.

const shield_time = 500ms

pub view Shielded(children: view()) {
  var pressed: (F64, F64)? = none

  action shield(x: F64, y: F64) {
    restart if running

    @pressed = (x, y)
    await sleep(shield_time)
    @pressed = none
  }

  <div class="shielded" on.pointerup={shield(event.client_x, event.client_y)}>children()</div>
  if @pressed is some((x, y)) {
    // A mouse would take the focus away, and a finger could click once the shield had gone.
    <div
      class="shield"
      style.left="{x}px"
      style.top="{y}px"
      on.mousedown={event.prevent_default()}
      on.touchstart={event.prevent_default()}
    ></div>
  }
}
