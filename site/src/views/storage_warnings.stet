// What she has to know when the browser couldn't read her pack, or won't save it.
import browser
import ../state

pub view StorageWarnings() {
  // The router's `ask_before_leaving` would also ask at links between screens, which lose nothing.
  task ask_before_closing {
    run while state.is_unsaved

    window.on_beforeunload(leaving => leaving.prevent_default())
    await until not state.is_unsaved
  }

  if state.is_unreadable {
    <p class="alert warning screen-only" role="alert">
      "The pack that was saved here couldn't be read, so this is a new one."
    </p>
  }

  // The slot announces a failed save, but only once.
  if state.is_unsaved {
    <p class="alert warning screen-only">
      "Your latest changes aren't saved, and will be lost if you close or reload this page."
    </p>
  }
}
