// On a phone, a sheet's "Back to the fridge" can lie over a button that can't be taken back. So for
// a second after a sheet closes, those buttons ignore a tap or a click, which may have been meant
// for the sheet.

pub action hold() {
  restart if running

  await sleep(1s)
}

// A button that can't be taken back. A key is never held up, and its press has no click count.
pub view FinalButton(children: view(), on.press) {
  <button class="primary" on.click={if event.click_count == 0 or not hold.running { on.press() }}>
    children()
  </button>
}
