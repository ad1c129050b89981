// Where the browser has put things, in pixels from the window's top left corner.
import browser
import ./art/frame { Frame }
import ./art/lens { Dot }
import ./art/viewport { Viewport }

// It's a port so that a long test can do without a real browser.
pub port Layout {
  viewport() -> Viewport
  scroll_to_stage()
  pixel_of(event: MouseEvent) -> Dot

  // The stage counts as one control, and so does the rest of a dialog, with all that it covers.
  control_at(pixel: Dot) -> Element?
}

pub data BrowserLayout {}

pub BrowserLayout is Layout {
  fn viewport(self) -> Viewport {
    (width, height) = Window.size()
    Viewport {
      stage: box_of(document.element("#town")),
      window: Frame.from_corner(0.0, 0.0, F64(width), F64(height)),
      trays: document.query_selector_all(".tray").map(box_of),
    }
  }

  fn scroll_to_stage(self) {
    document.element("#town").scroll_into_view(block: :nearest, behavior: :instant)
  }

  fn pixel_of(self, event: MouseEvent) -> Dot { Dot { x: event.client_x, y: event.client_y } }

  fn control_at(self, pixel: Dot) -> Element? {
    (try document.element_from_point(pixel.x, pixel.y)).closest("button, select, dialog, #town")
  }
}

fn box_of(element: Element) -> Frame {
  box = element.get_bounding_client_rect()
  Frame.from_corner(box.x, box.y, box.width, box.height)
}
