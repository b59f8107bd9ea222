// The toasts, and where they and Stet's own notices go. The keys and the panel with his guess move
// with the window's size and its scrolling, so the room that they leave is measured.
import browser
import page
import widgets/toasts
import ../rules/room { Area, room_in }

const margin = 8

pub view Notices() {
  task keep_clear {
    MutationObserver(_ => place_notices())
      .observe(
        document.document_element,
        subtree: true,
        child_list: true,
        character_data: true,
        attribute_filter: ["class"],
      )
    window.on_resize(_ => place_notices())
    window.on_scroll(_ => place_notices(), capture: true)
    await until false
  }

  <toasts.ToastList/>
}

fn place_notices() {
  if not page.exists(".toast, #notices > *") { return }
  place("#notices", clear_of: [".mind", ".keyboard"])
  place(".toasts", clear_of: [".mind", ".keyboard", "#notices"])
}

// style.css applies the properties that this sets.
fn place(selector: Str, clear_of: [Str]) {
  list = document.query_selector(selector) else return
  (width, height) = (document.document_element.client_width, Window.size().1)
  inside = Area { left: margin, top: margin, right: width - margin, bottom: height - margin }
  room = room_in(inside, clear_of.filter_map(part => area_round(part)))

  // The typed letters are at the foot of the beach, so a notice that's over it keeps to the top.
  is_over_beach = area_round(".mind") is some(panel) and room.top < panel.bottom
  top = if is_over_beach { "{room.top}px" } else { "auto" }
  bottom = if is_over_beach { "auto" } else { "{height - room.bottom}px" }
  list.style.set_property("--room-inset", "{top} {width - room.right}px {bottom} {room.left}px")
  list.style.set_property("--room-width", "{room.width()}px")
  list.style.set_property("--room-height", "{room.height()}px")
}

// What a part of the page takes up, with a margin, if it's showing.
fn area_round(selector: Str) -> Area? {
  box = try page.rect(selector)
  if box.height == 0.0 { return none }
  Area {
    left: box.x.floor().to_int_clamped() - margin,
    top: box.y.floor().to_int_clamped() - margin,
    right: (box.x + box.width).ceil().to_int_clamped() + margin,
    bottom: (box.y + box.height).ceil().to_int_clamped() + margin,
  }
}
