// Where the browser has put the stage.
import browser
import ./art/frame { Frame }
import ./art/viewport { Viewport }

// It's a port so that a long test can do without a real browser.
pub port Layout {
  viewport() -> Viewport
  scroll_to_stage()
}

pub data BrowserLayout {}

pub BrowserLayout is Layout {
  fn viewport(self) -> Viewport {
    (width, height) = Window.size()
    Viewport {
      stage: box_of(document.element("#town")),
      window: Frame.from_corner(0.0, 0.0, F64(width), F64(height)),
      trays: document.query_selector_all(".tray").map(box_of),
    }
  }

  fn scroll_to_stage(self) {
    document.element("#town").scroll_into_view(block: :nearest, behavior: :instant)
  }
}

fn box_of(element: Element) -> Frame {
  box = element.get_bounding_client_rect()
  Frame.from_corner(box.x, box.y, box.width, box.height)
}
