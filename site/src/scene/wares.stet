// Each ware is drawn standing on the origin, about 50 wide and 40 high.
import ../rules/market { Ware }

pub view WarePicture(ware: Ware) {
  <g stroke="#1d2b53" stroke-width="1.8" stroke-linejoin="round" stroke-linecap="round">
    match ware {
      :basin => <Basin/>
      :bottles => <Bottles/>
      :zinc => <ZincRoof/>
      :rice => <RiceSack/>
      :calabash => <Calabash/>
      :jerrycan => <Jerrycan/>
    }
  </g>
}

view Basin() {
  <path d="M-24 -24Q-22 -4 -11 -3V0H11V-3Q22 -4 24 -24Z" fill="#fffdf6"/>
  <ellipse cy="-24" rx="25" ry="6" fill="#2f5fc4"/>
  <ellipse cy="-24" rx="19" ry="3.2" fill="#dff1fb" stroke="none"/>
  <path d="M-5 -10q-5 -5 -9 -2q4 5 9 2M5 -10q5 -5 9 -2q-4 5 -9 2" fill="#2f9a68" stroke="none"/>
  <circle cy="-10" r="3.8" fill="#e2483d" stroke="none"/>
}

view Bottles() {
  <path d="M-21 0v-17q0 -4 4 -7v-8h4v8q4 3 4 7v17z" fill="#d9822b"/>
  <path d="M9 0v-14q0 -4 4 -7v-7h4v7q4 3 4 7v14z" fill="#d8403a"/>
  <path d="M-7 0v-22q0 -5 4.5 -8v-10h5v10q4.5 3 4.5 8v22z" fill="#27a06b"/>
  <path d="M-7 -16h14v9h-14z" fill="#fffdf6" stroke-width="1.2"/>
  <path d="M-17.5 -16v11M12.5 -13v8M-3 -24v4" stroke="#fff" opacity="0.7"/>
}

view ZincRoof() {
  <path d="M-18 0v-22h36v22z" fill="#2b9c9a"/>
  <path d="M-12 -22h24v12h-24z" fill="#1d2b53"/>
  <path d="M-7 -12h.1M0 -12h.1M7 -12h.1" stroke="#ffb03a" stroke-width="5"/>
  <path d="M-26 -21l5 -16h42l5 16z" fill="#c3cdd6"/>
  <path d="M8 -36h12.5l4 14h-10q1 -8 -6.5 -14z" fill="#c4703f" stroke="none"/>
  <path
    d="M-18 -22l4 -14M-9 -22l2 -14M0 -22v-14M9 -22l-2 -14M18 -22l-4 -14"
    stroke-width="1"
    opacity="0.6"
  />
}

view RiceSack() {
  <path d="M-18 0q-5 -15 2 -30l-4 -7l9 3q11 -3 22 0l9 -3l-4 7q7 15 2 30z" fill="#f3e6c8"/>
  <g stroke-width="3" stroke-linecap="butt">
    <path d="M-16.5 -26h33" stroke="#27a06b"/>
    <path d="M-18.5 -6h37" stroke="#2f5fc4"/>
  </g>
  <path
    d="M-11 -12v-8h2.5a2 2 0 0 1 0 4h-2l4 4M-3 -12v-8M5 -19.5a3.6 3.9 0 1 0 0 7M12 -20h-4v8h4M8 -16h3"
    fill="none"
    stroke="#c9362f"
    stroke-width="1.6"
  />
}

view Calabash() {
  <path d="M0 -37q0 -4 4 -5" fill="none"/>
  <path d="M-6 -25a7.5 7.5 0 1 1 12 0c16 5 17 25 0 25h-12c-17 0 -16 -20 0 -25z" fill="#c9803a"/>
  <path
    d="M-16 -13l4 5l4 -6l4 6l4 -6l4 6l4 -6l4 6l4 -5"
    fill="none"
    stroke="#fff3d6"
    stroke-width="1.6"
  />
}

view Jerrycan() {
  <path d="M-15 -32l-3 -4l6 -5l4 5z" fill="#d8403a"/>
  <path
    d="M-13 0q-3 0 -3 -3v-26l9 -9h19q4 0 4 4v31q0 3 -3 3zM-3 -33v4h14v-4z"
    fill="#ffc61a"
    fill-rule="evenodd"
  />
  <path
    d="M-9 -22h18v15h-18zM-9 -22l18 15M9 -22l-18 15"
    fill="none"
    stroke="#c98a00"
    stroke-width="1.5"
  />
}
