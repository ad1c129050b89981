// Where the browser has put the stage.
import browser
import ./art/frame { Frame }
import ./art/lens { Dot }
import ./art/viewport { Viewport }

// It's a port so that a long test can do without a real browser.
pub port Layout {
  viewport() -> Viewport
  scroll_to_stage()
}

pub data BrowserLayout {}

pub BrowserLayout is Layout {
  fn viewport(self) -> Viewport {
    (width, height) = (F64(Window.size().0), F64(Window.size().1))
    Viewport {
      stage: box_of(document.element("#town")),
      window: Frame { center: Dot { x: width, y: height } / 2.0, width, height },
      trays: document.query_selector_all(".tray").map(box_of),
    }
  }

  fn scroll_to_stage(self) {
    document.element("#town").scroll_into_view(block: :nearest, behavior: :instant)
  }
}

fn box_of(element: Element) -> Frame {
  box = element.get_bounding_client_rect()
  center = Dot { x: box.x + box.width / 2.0, y: box.y + box.height / 2.0 }
  Frame { center, width: box.width, height: box.height }
}
