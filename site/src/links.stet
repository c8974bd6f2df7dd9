// A link, such as /?yard=7&dog=baron&fetch=1, deals the same week to everyone.
import browser
import router
import ./rules/neighbor { Neighbor }
import ./rules/playthrough { Playthrough }

// It leaves out the moves.
pub fn write(week: Playthrough) -> Text {
  kind = if week.is_fetch { "&fetch=1" } else { "" }
  "{window.location.origin}/?yard={week.seed}&dog={week.neighbor.name}{kind}"
}

// The week that the page's address names, or none if it has no yard's number.
pub fn read_address() -> Playthrough? {
  seed = try router.query("yard")?.to_int()
  neighbor = Neighbor.from_name(router.query("dog") else "") else :biscuit
  Playthrough { seed, neighbor, is_fetch: router.query("fetch") == "1" }
}

// With a link still in the address, a reload would go back to its yard.
pub fn clear_address() {
  if router.query("yard") is not none { router.replace("/") }
}
