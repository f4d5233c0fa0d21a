// Shows the market that the address names. A shared link has a piece's code after its #.
import router
import widgets/toasts

import ../rules/code { decode }
import ./editor
import ./library

// Once its market has been changed, a link would bring the old one back at the next reload.
pub fn drop_from_address() {
  if not router.fragment().is_empty() { router.replace("/") }
}

task follow_address {
  restart on router.fragment()

  if router.fragment().is_empty() {
    // `drop_from_address` leads here too, and then the market plays on.
    if router.arrival is :back_forward { library.reopen_last_changed() }
  } else if decode(router.fragment()) is some(piece) {
    editor.open(piece, :from_address)
  } else {
    toasts.show(
      "That link is damaged or cut short, so its market couldn't be opened.",
      kind: :warning,
      duration: 15s,
    )
  }
}
