// Keeps the panel from getting shorter while turns are undone. A scrolled page would jump when it
// did, and put something else under the finger that's on Undo.
import page

pub var least = 0.0

pub fn hold() {
  if page.rect("#panel-contents") is some(box) { @least = box.height }
}

pub fn release() { @least = 0.0 }
