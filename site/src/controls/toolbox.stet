import ../rules/gesture { Tool }
import ../rules/market { Ware }
import ../scene/wares { WarePicture }
import ../state/editor

table hint(tool: Tool) -> Str {
  :stall(_) => "Click a tile to set it out, and again to take it away. Drag a stall to move it. Higher terraces sound higher."
  :tarp     => "Drag along a terrace to stretch a tarp. It pours from the end that you pull. Click one to turn it, or drag it to move it."
  :broom    => "Click or drag to clear tiles. A tarp comes down first, and leaves its stalls standing."
  :pick     => "Click a tarp that's up, to read and set its first and last bars."
}

pub view Toolbox() {
  <section class="tools" aria-label="Tools">
    <h2>"Set out the wares"</h2>
    for ware in Ware.all {
      <ToolButton tool={:stall(ware)} label={ware.label} detail={ware.verb}>
        <WarePicture ware={ware}/>
      </ToolButton>
    }
    <h2>"Cover them up"</h2>
    <ToolButton tool={:tarp} label="Tarpaulin" detail="fills and tips"><TarpIcon/></ToolButton>
    <ToolButton tool={:broom} label="Broom" detail="clears"><BroomIcon/></ToolButton>
    <ToolButton tool={:pick} label="Set bars" detail="up and down"><BarsIcon/></ToolButton>
    <label
      class="from-bar"
      data-tip="Change tarps from the bar that's shown, and leave earlier bars alone"
    >
      <input
        type="checkbox"
        role="switch"
        checked={editor.is_from_bar}
        on.change={editor.toggle_from_bar()}
      />
      "From this bar"
    </label>
  </section>
}

pub view Hint() { <p class="hint">{hint(editor.tool)}</p> }

view ToolButton(tool: Tool, label: Str, detail: Str, children: view()) {
  <button
    class="tool"
    aria-label={label}
    aria-pressed={editor.tool == tool}
    on.click={editor.choose(tool)}
  >
    <svg viewBox="-28 -44 56 46" aria-hidden="true">children()</svg>
    <b>{label}</b>
    <small>{detail}</small>
  </button>
}

view TarpIcon() {
  <path d="M-22 0v-38M22 0v-30" stroke="#5c3d28" stroke-width="3" stroke-linecap="round"/>
  <path d="M-18 -33Q0 -12 18 -30Z" fill="#2fa4f2"/>
  <g fill="none">
    <path d="M-22 -34Q0 -8 22 -28" stroke="#1d2b53" stroke-width="11" stroke-linecap="round"/>
    <path d="M-22 -34Q0 -8 22 -28" stroke="#dc3b33" stroke-width="8" stroke-linecap="round"/>
    <path d="M-22 -34Q0 -8 22 -28" stroke="#fffdf6" stroke-width="8" stroke-dasharray="0 8 6 0"/>
  </g>
}

view BroomIcon() {
  <g transform="rotate(28 0 -20)" stroke="#1d2b53" stroke-width="1.6" stroke-linejoin="round">
    <path d="M-3 -43h6l1 19l9 22q-13 3 -26 0l9 -22z" fill="#e6bd6a"/>
    <path d="M-2 -22l-4 20M2 -22l4 20" stroke-width="1"/>
    <path d="M-4.5 -31h9v7h-9z" fill="#d8403a"/>
  </g>
}

view BarsIcon() {
  <g stroke="#1d2b53" stroke-width="1.8" stroke-linejoin="round">
    <rect x="-25" y="-36" width="50" height="32" rx="4" fill="#fffdf6"/>
    <path d="M-20 -12h17l-8.5 -16z" fill="#27a06b"/>
    <path d="M3 -28h17l-8.5 16z" fill="#dc3b33"/>
  </g>
}
