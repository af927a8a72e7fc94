// A link that opens the game with a homemade wheel, or with a date's lunch rush.
import browser
import router
import time { Date }
import web
import widgets/toasts
import ./rules/design { code_of, from_code }
import ./rules/wheel { Wheel }

pub fn linked_wheel() -> Wheel? { from_code(try router.query("wheel")) }
pub fn linked_date() -> Date? { Date.parse(try router.query("rush")) }

// Takes the wheel and the date out of the address, so that a reload doesn't bring them back. The
// rest stays as it was spelled, even where router.replace would refuse that.
pub fn forget_link() {
  address = window.location.href
  (before_fragment, _) = address.cut('#')
  (page, some(query)) = before_fragment.cut('?') else return
  others =
    query.split('&').list().filter(pair => web.form_decode(pair.cut('=').0) is not "wheel" | "rush")
  rest = if others.is_empty() { "" } else { "?{others.join("&")}" }
  fragment = address[before_fragment.size..]
  window.history.replace_state(window.history.state, "", "{page}{rest}{fragment}")
}

// Only a toast that has a button goes when its caller is stopped. This one's is blank, and hidden.
action notify(text: Text, kind: toasts.Kind, duration: Duration = 5s) {
  overlap if running

  _ = await toasts.show_with_button(text, "", kind: kind, duration: duration)
}

task report_bad_link {
  if linked_date() is not none { return }
  if router.query("rush") is not none {
    notify("That link's date isn't on the calendar, so it has no lunch rush.", :warning)
  }

  if router.query("wheel") is not none and linked_wheel() is none {
    notify("That link's wheel can't roll, so here's one of ours.", :warning)
  }
}

pub fn copy_wheel(wheel: Wheel) { copy_link("wheel={code_of(wheel)}", "this wheel") }
pub fn copy_rush(date: Date) { copy_link("rush={date}", "this lunch rush") }

action copy_link(query: Text, subject: Text) {
  skip if running

  link = "{window.location.origin}{window.location.pathname}?{query}"
  is_copied = await Clipboard.write(link)

  // Its notice replaces any others, since a small window has no room for them beside a long link.
  notify.stop()
  if is_copied {
    notify("Link copied. Whoever opens it gets {subject}.", :success)
  } else {
    notify("The browser wouldn't copy it. The link is {link}", :error, duration: 0s)
  }
}
