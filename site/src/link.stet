// A link holds its beach after the #, which the browser never sends to a server.
import browser
import router
import ./rules/design { Design, code_prefix }
import ./rules/level { Level }

pub fn to(level: Level) -> Text {
  "{window.origin}{window.location.pathname}#{Design.of(level).to_code()}"
}

// The code of the beach that the page's address holds, if it seems to hold one.
pub live code = if router.fragment().starts_with(code_prefix) {
  some(router.fragment())
} else {
  none
}

// Takes the beach out of the address, so that neither a reload nor Back asks about it again.
pub fn dismiss() {
  router.replace(Href.on_this_site(router.url.cut('#').0) else "/")
}
