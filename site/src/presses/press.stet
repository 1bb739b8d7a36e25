import browser

// A control that a pointer went down on, and where in the window that was.
pub data Press { control: HTMLElement, x: F64, y: F64 }

// How many pixels away an event is.
pub fn Press.distance_to(self, event: browser.PointerEvent) -> F64 {
  (event.client_x - @x).hypot(event.client_y - @y)
}

// Whether the control is still at this point, with nothing over it.
pub fn Press.has_control_at(self, x: F64, y: F64) -> Bool {
  @control.contains(document.element_from_point(x, y))
}
