// The picture is a stack of drawings, so that the browser repaints only those that move.
import ../rules/grid { Spot, spots }
import ../rules/market { Ware }
import ../state/editor
import ../state/player
import ./board { Board }
import ./hillside { Hillside }
import ./layout { ledge_y, middle_of, onto_hill, top_of, view_box }
import ./motion { end_of_spill, sheet_of, squashes }
import ./rain { Rain }
import ./sky { Clouds, Countdown, FairWeather, Invitation, Lightning }
import ./tarps { PickedOutline, SpillPath, TarpPicture, WaitingOutline, WaitingTag }
import ./wares { WarePicture }

live squashed = squashes(player.cues, player.now)
live waiting = editor.piece.market.tarps.filter(it => it.is_waiting(player.bar))

pub view Scene() {
  <div class="scene">
    <Layer><FairWeather/></Layer>
    <div class="sky gloom" style.opacity={0.8 * sky.gloom}></div>
    <Layer><Hillside/></Layer>
    <div class="gloom" style.opacity={0.36 * sky.gloom}></div>
    <Layer><Outlines/><Stalls/><Tarps/><WaitingTags/></Layer>
    <Layer><Rain/><Lightning/><Clouds/><Countdown/><Invitation/></Layer>
    <Board/>
  </div>
}

view Layer(children: view()) {
  <svg viewBox={view_box} aria-hidden="true">children()</svg>
}

view Stalls() {
  <g transform={onto_hill}>
    for spot in spots key spot.index() {
      if editor.piece.market.ware_at(spot) is some(ware) { <Stall spot={spot} ware={ware}/> }
    }
  </g>
}

view Stall(spot: Spot, ware: Ware) {
  squash = @squashed.get(spot.index()) else 0.0

  <g
    class="stall {ware.name}"
    class.struck={squash != 0.0}
    transform="translate({middle_of(spot.column)} {top_of(spot.terrace) + ledge_y})"
  >
    <g transform="scale({1.0 + squash} {1.0 - squash})"><WarePicture ware={ware}/></g>
  </g>
}

view Tarps() {
  <g transform={onto_hill}>
    for index, tarp in player.setup.tarps key index {
      sheet = sheet_of(tarp, player.playback, player.now)
      <SpillPath tarp={tarp} end={end_of_spill(tarp, player.setup)} fullness={sheet.fullness}/>
      <TarpPicture tarp={tarp} cups={player.hill.held_by(tarp)} sheet={sheet}/>
    }
  </g>
}

view Outlines() {
  <g transform={onto_hill}>
    if editor.picked is some(picked) { <PickedOutline tarp={picked.tarp}/> }
    for index, timed in @waiting key index { <WaitingOutline tarp={timed.tarp}/> }
  </g>
}

view WaitingTags() {
  <g transform={onto_hill}>
    for index, timed in @waiting key index { <WaitingTag timed={timed} waiting={@waiting}/> }
  </g>
}
