// The prints that the player has made.
import page
import storage
import widgets/dialog
import widgets/toasts
import ./art/print { Print }
import ./career
import ./preferences
import ./workshop

live saved = storage.slot("prints", List<Print>())
pub live prints = @saved.value
pub live is_unsaved = @saved.has_failed

// The print that's being titled. It isn't in the gallery until it's hung.
pub var draft: Print? = none

pub fn begin_print() {
  @draft = Print {
    id: page.uuid(),
    title: career.open_request?.title else "My Impossible Town",
    town: workshop.town,
    palette: preferences.palette,
  }
}

pub fn discard_draft() { @draft = none }

// The newest is first.
pub fn hang(print: Print, position: Size = 0) {
  @saved.change(all => if not all.any(it => it.id == print.id) {
    all.insert(min(position, all.size), print)
  })
}

// Returns where it hung, or none if another tab has already taken it down.
pub fn take_down(print: Print) -> Size? {
  position = try @prints.find_where(it => it.id == print.id)
  @saved.change(all => all.retain(it => it.id != print.id))
  position
}

pub action offer_to_take_down(print: Print) {
  overlap if running

  detail = "You can put it back straight afterward. After that, the town that it keeps is gone from Prints for good."
  is_agreed = await dialog.confirm(
    "Take down “{print.title}”?",
    detail: detail,
    accept: "Take it down",
    is_destructive: true,
  )
  if not is_agreed { return }
  position = take_down(print) else return
  if await toasts.show_with_button("“{print.title}” was taken down.", "Put it back") {
    hang(print, position: position)
  }
}

pub fn download(print: Print) {
  Files.download(Files.from_bytes("{print.title}.svg", "image/svg+xml", print.svg().bytes))
}
