// The prints that the player has made.
import page
import storage
import widgets/toasts
import ./art/print { Print }
import ./career
import ./preferences
import ./workshop

live saved = storage.slot("prints", List<Print>())
pub live prints = @saved.value
pub live is_unsaved = @saved.has_failed

// The print that's being titled. It isn't in the gallery until it's hung.
pub var draft: Print? = none

pub fn begin_print() {
  @draft = Print {
    id: page.uuid(),
    title: career.open_request?.title else "My Impossible Town",
    town: workshop.town,
    palette: preferences.palette,
  }
}

pub fn discard_draft() { @draft = none }

// The newest is first.
pub fn hang(print: Print, position: Size = 0) {
  @saved.change(all => if not all.any(it => it.id == print.id) {
    all.insert(min(position, all.size), print)
  })
}

pub action take_down(print: Print) {
  overlap if running

  position = @prints.find_where(it => it.id == print.id) else return
  @saved.change(all => all.retain(it => it.id != print.id))
  if await toasts.show_with_button("“{print.title}” was taken down.", "Put it back") {
    hang(print, position: position)
  }
}

pub fn download(print: Print) {
  Files.download(Files.from_bytes("{print.title}.svg", "image/svg+xml", print.svg().bytes))
}
