// Measures the plot. It's a port so that a test can do without it, and so without Chromium.
import browser
import ./sizes

// The plot's width and height in sixteenths of a rem, once it has been drawn.
pub var plot_size: (F64, F64)? = none

pub port Ruler {
  watch(plot: HTMLElement)
}

pub data BrowserRuler {}

pub BrowserRuler is Ruler {
  fn watch(self, plot: HTMLElement) {
    ResizeObserver(_ => measure(plot)).observe(plot)

    // The observer isn't told of the size on paper.
    window.match_media("print").on_change(_ => measure(plot))
  }
}

fn measure(plot: HTMLElement) {
  style = window.get_computed_style(document.document_element)
  rem = style.get_property_value("font-size").strip_suffix("px")?.to_float() else return
  box = plot.get_bounding_client_rect()
  @plot_size = (box.width / rem * sizes.rem, box.height / rem * sizes.rem)
}
