import browser
import widgets/dialog { Dialog }
import widgets/toasts

import ../audio/recording { record }
import ../rules/code { encode }
import ../state/editor

pub view ShareDialog(on.close) {
  var page_address = "{window.location.origin}{window.location.pathname}"
  live link = "{@page_address}#{encode(editor.settled)}"

  <Dialog aria-label="Share this market" on.close={on.close()}>
    <h2>"Share this market"</h2>
    <p>
      "The link holds the whole market and its storm, so whoever opens it hears the same piece."
    </p>
    <div class="field-row">
      <label>"Link" <input readonly value={@link}/></label>
      <button class="primary" autofocus on.click={copy_link(@link)}>"Copy link"</button>
    </div>
    <footer>
      <button disabled={download.running} on.click={download()}>
        if download.running { "Recording…" } else { "Download the sound" }
      </button>
      <button on.click={on.close()}>"Close"</button>
    </footer>
  </Dialog>
}

action copy_link(link: Text) {
  skip if running

  if await Clipboard.write(link) {
    toasts.show("Link copied", kind: :success)
  } else {
    toasts.show(
      "This browser wouldn't copy it. Select the link, and copy it by hand.",
      kind: :warning,
    )
  }
}

action download() {
  skip if running

  Files.download(
    File([Uint8Array(await record(editor.settled))], "tarpaulins.wav", type: "audio/wav")
  )
}
