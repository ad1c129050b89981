// Asks the browser where it has put things. Nothing else measures the window.
import browser
import ./viewport { Bounds, Pixel, Viewport }

// It's a port so that a long test can do without a real browser.
pub port Layout {
  viewport() -> Viewport
  scroll_to_stage()
  pixel_of(event: MouseEvent) -> Pixel

  // The stage counts as one control, and so does the rest of a dialog, with all that it covers.
  control_at(pixel: Pixel) -> Element?
}

pub data BrowserLayout {}

pub BrowserLayout is Layout {
  fn viewport(self) -> Viewport {
    (width, height) = Window.size()
    Viewport {
      stage: bounds_of(document.element("#town")),
      window: Bounds.from_corner(0.0, 0.0, F64(width), F64(height)),
      trays: document.query_selector_all(".tray").map(bounds_of),
    }
  }

  fn scroll_to_stage(self) {
    document.element("#town").scroll_into_view(block: :nearest, behavior: :instant)
  }

  fn pixel_of(self, event: MouseEvent) -> Pixel { Pixel { x: event.client_x, y: event.client_y } }

  fn control_at(self, pixel: Pixel) -> Element? {
    (try document.element_from_point(pixel.x, pixel.y)).closest("button, select, dialog, #town")
  }
}

fn bounds_of(element: Element) -> Bounds {
  box = element.get_bounding_client_rect()
  Bounds.from_corner(box.x, box.y, box.width, box.height)
}

// Where the pointer is, for a view's handler, whose `event` isn't the browser's own.
pub fn pixel_at(event: PointerEvent) -> Pixel {
  Layout.pixel_of(browser.event_of(event.handle)?.as<MouseEvent>() else panic("a pointer made it"))
}
