// The picture is a stack of drawings, so that the browser repaints only those that move.
import ../rules/grid { Spot, spots }
import ../rules/market { Market, Ware }
import ../state/editor
import ../state/player
import ./board { Board }
import ./hillside { Hillside }
import ./layout { ledge_y, middle_of, onto_hill, top_of, view_box }
import ./sheet { Sheet }
import ./tarps { TarpPicture }
import ./wares { WarePicture }

pub view Scene() {
  market = editor.piece.market

  <div class="scene">
    <svg viewBox={view_box} aria-hidden="true"><Hillside/></svg>
    <svg viewBox={view_box} aria-hidden="true">
      <g transform={onto_hill}>
        for spot in spots key spot.index() {
          if market.ware_at(spot) is some(ware) { <Stall spot={spot} ware={ware}/> }
        }
        for index, tarp in market.tarps key index {
          cups = player.hill.held_by(tarp)
          <TarpPicture tarp={tarp} cups={cups} sheet={Sheet(tarp, F64(cups))}/>
        }
      </g>
    </svg>
    <Board/>
  </div>
}

view Stall(spot: Spot, ware: Ware) {
  <g
    class="stall {ware.name}"
    transform="translate({middle_of(spot.column)} {top_of(spot.terrace) + ledge_y})"
  >
    <WarePicture ware={ware}/>
  </g>
}
