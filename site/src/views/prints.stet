// Making a print, and the gallery where prints hang.
import icons { Icon }
import widgets/dialog { Dialog }
import widgets/toasts
import ../art/frame { Frame }
import ../art/palette { Palette }
import ../art/print { Print, caption, max_title_length, posed_at }
import ../art/scene { Scene }
import ../gallery
import ../navigation
import ../rules/ledger { Ledger }
import ./icon_button { IconButton }
import ./picture { Picture, Sky }

pub view PrintDialog(draft: Print) {
  var title = draft.title
  var palette = draft.palette
  live print = Print {
    ..draft,
    title: if @title.is_blank() { "Untitled" } else { @title.trim() },
    palette: @palette,
  }

  fn hang() {
    gallery.hang(@print)
    gallery.discard_draft()
    if gallery.is_unsaved {
      toasts.show(
        "This browser couldn’t keep the print. Download it before you leave.",
        kind: :warning,
        duration: 0s,
      )
    } else {
      toasts.show("“{@print.title}” is hanging in Prints.", kind: :success)
    }
  }

  <Dialog class="press" aria-label="Make a print" on.close={gallery.discard_draft()}>
    <Sheet print={@print}/>
    <form on.submit={hang()}>
      <h2>"Make a print"</h2>
      <label>"Title" <input maxlength={max_title_length} value={edit @title}/></label>
      <label>
        "Inks"
        <select value={edit @palette}>
          for choice in Palette.all { <option value={choice.name}>{choice.label}</option> }
        </select>
      </label>
      <button class="primary">"Hang it in Prints"</button>
      <button type="button" on.click={gallery.download(@print)}>"Download as SVG"</button>
      <button type="button" class="ghost" on.click={gallery.discard_draft()}>"Cancel"</button>
    </form>
  </Dialog>
}

// This is laid out as the file is. It's drawn afresh, since an <img> won't show an SVG `File`.
view Sheet(print: Print) {
  live town = print.town
  live ledger = Ledger.of(@town.pieces)
  live scene = Scene.of(@ledger)
  live frame = Frame.around(@town.pieces)

  <div class="sheet">
    <div class="plate">
      <Sky palette={print.palette}/>
      <svg
        aria-hidden="true"
        viewBox="{@frame.corner().x} {@frame.corner().y} {@frame.width} {@frame.height}"
      >
        <Picture
          layers={@scene.layers}
          figures={@scene.figures(posed_at(@scene))}
          palette={print.palette}
        />
      </svg>
    </div>
    <h3>{print.title}</h3>
    <p>{caption(@ledger)}</p>
  </div>
}

pub view Gallery() {
  <div class="gallery" tabindex="-1">
    if gallery.prints.is_empty() {
      <div class="empty">
        <h2>"The walls are bare"</h2>
        <p>"Build something impossible, and choose “Make a print” to hang it here."</p>
        <button class="primary" on.click={navigation.select(:own_town)}>"Go to your town"</button>
      </div>
    }
    for print in gallery.prints {
      <figure>
        <Sheet print={print}/>
        <figcaption>
          <IconButton label="Download {print.title}" on.click={gallery.download(print)}>
            <Icon name={icons.download}/>
          </IconButton>
          <IconButton
            label="Build on {print.title}"
            on.click={navigation.offer_to_adopt(print.town)}
          >
            <Icon name={icons.hammer}/>
          </IconButton>
          <IconButton label="Take down {print.title}" on.click={gallery.offer_to_take_down(print)}>
            <Icon name={icons.trash_2}/>
          </IconButton>
        </figcaption>
      </figure>
    }
  </div>
}
