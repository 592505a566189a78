// Links that give someone else the same scenario, and so the same cloud and the same hidden raft.
import browser
import router
import widgets/dialog
import widgets/toasts
import ./desk
import ./rules/scenario { Scenario }

pub action copy_link() {
  skip if running

  link = "{window.location.origin}/?scenario={desk.scenario.code()}"
  if await Clipboard.write(link) {
    toasts.show("Copied. Whoever opens the link gets this same cloud.")
  } else {
    toasts.show("This browser wouldn't copy the link, which is {link}", duration: 0s)
  }
}

pub fn open_link() {
  code = router.query("scenario") else return

  // The code is taken out of the address, so that a reload doesn't start the exercise again.
  router.replace("/")
  linked = Scenario.from_code(code)
    else return toasts.show("That link's scenario couldn't be read.", kind: :warning)
  if linked == desk.scenario { return }
  if desk.has_work and not await agrees_to_replace() { return }
  desk.begin(linked)
}

// Someone who follows a link doesn't expect to lose anything, and Undo lasts only as long as its
// tab.
fn agrees_to_replace() -> Bool {
  await dialog.confirm(
    "Open this link's scenario?",
    detail: "It will replace your exercise, in every tab of this browser.",
    accept: "Replace my exercise",
    decline: "Keep my exercise",
    is_destructive: true,
  )
}
