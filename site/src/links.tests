import test_tabs { BrowserTab, css, open_tab, role, wait }
import ./helpers {
  choose_night, go_to_shelf, numbered, open_game, open_shelf, play_to_the_end, send, shelved,
}
import ./rules/design { Design, broken_nights, full_house, twin_taps }
import ./rules/link { fragment_for, fragment_holding }

with test_tabs

const refusal = "That link isn't a night that can be played."

fn address_of(design: Design) -> Text { "/#{fragment_for(design)}" }

fn follow(tab: BrowserTab, address: Str) {
  tab.visit(address)
  tab.set_frame_rate(5)
  wait(200ms)
}

fn heading_and_best(tab: BrowserTab) -> List<Text> { tab.texts(css(".briefing h2, .best")) }

fn save_twin_taps(tab: BrowserTab) {
  send(tab, ["Pip", "Mabel", "Dara"], "Moon Bath")
  play_to_the_end(tab)
  expect tab.has_text(css(".summary"), "peaked at 52 L")
}

test "a link takes a night to a fresh browser, which keeps it once, and only when asked" {
  set_time_limit(180s)
  name = `Prim & <b>"Inès"</b> #1? 50%+`
  night = Design { ..twin_taps(), name }
  sender = open_shelf([(night, 52_000)])
  sender.click("Copy link to {name}")
  link = sender.value("Link to {name}")
  expect sender.copied() == link and link.starts_with("http") and link.ends_with(address_of(night))

  tab = open_tab(address_of(night), browser: "friend")
  tab.set_frame_rate(5)
  wait(200ms)
  expect heading_and_best(tab) == [name] and tab.is_visible("Start")
  save_twin_taps(tab)
  expect tab.stored_keys(:local).is_empty() and not tab.is_visible("Next night")
  tab.click(css(".report button", text: "Keep this night"))
  expect tab.has_text(css(".report"), "This night is on your shelf.")

  tab.reload()
  expect heading_and_best(tab) == [name, "Your best: 52 L"]
    and not tab.is_visible("Keep this night")
  go_to_shelf(tab)
  expect shelved(tab) == ["{name} ★★☆ Best: 52 L"] and tab.address() == "/"
}

test "the link that's shown goes when its night is changed" {
  tab = open_shelf([(twin_taps(), none)])
  tab.click("Copy link to Twin Taps")
  expect tab.is_visible("Link to Twin Taps")
  tab.store(:local, "shelf", tab.stored(:local, "shelf").map(it => it.replace(":25", ":26")))
  expect not tab.is_visible("Link to Twin Taps")
}

test "a link that's cut short or breaks a limit opens Night 1, says so, and leaves the shelf" {
  set_time_limit(180s)
  tab = open_shelf([(twin_taps(), 52_000)])
  before = tab.stored(:local, "shelf")
  whole = address_of(twin_taps())
  well_formed = broken_nights().map(text => "/#{fragment_holding(text)}")
  for address in [whole[..whole.size - 1], "/#night=", "/#%E0%A4%A"].map(it => Text(it))
      + well_formed {
    choose_night(tab, 2)
    expect not tab.is_visible(refusal)
    follow(tab, address)
    expect tab.is_visible(refusal) and heading_and_best(tab) == ["The First Drip"]
  }

  tab.reload()
  expect tab.is_visible(refusal) and tab.stored(:local, "shelf") == before
  tab.click("Start")
  expect not tab.is_visible(refusal) and tab.is_visible("Pause")
}

test "a link that's pasted in mid-night asks first, each time" {
  tab = open_game()
  tab.click("Start")
  follow(tab, address_of(twin_taps()))
  tab.click("Keep playing")
  expect heading_and_best(tab) == ["The First Drip"] and tab.is_visible("Pause")
  tab.press("r")
  follow(tab, address_of(twin_taps()))
  tab.click("Leave")
  expect heading_and_best(tab) == ["Twin Taps"] and tab.is_visible("Start")
}

test "a best stays with the link that earned it, through Try again and no further" {
  set_time_limit(120s)
  tab = open_game()
  follow(tab, address_of(twin_taps()))
  save_twin_taps(tab)
  tab.click("Try again")
  expect heading_and_best(tab) == ["Twin Taps", "Your best: 52 L"]
  follow(tab, address_of(Design { ..full_house(1000), name: "Twin Taps" }))
  expect heading_and_best(tab) == ["Twin Taps"] and tab.count(css(".room")) == 4
  tab.click("Keep this night")
  go_to_shelf(tab)
  expect shelved(tab) == ["Twin Taps ☆☆☆ No best yet"]
}

test "a full shelf keeps no link, until room is made for it and its best" {
  set_time_limit(120s)
  tab = open_shelf(numbered(twin_taps(), 20))
  follow(tab, address_of(twin_taps()))
  expect heading_and_best(tab) == ["Twin Taps"] and tab.is_disabled("Keep this night")
  expect tab.has_text(css(".briefing"), "The shelf is full.")
  save_twin_taps(tab)
  tab.press("escape")
  tab.click("Go to the shelf")
  expect shelved(tab).size == 20 and not tab.is_visible("Keep this night")
  tab.click("Delete N1")
  tab.click(css("dialog button", text: "Delete"))
  tab.click("Keep this night")
  expect shelved(tab)[18..] == ["N20 ★★★ Best: 20 L", "Twin Taps ★★☆ Best: 52 L"]
}

test "if the browser won't keep a link's night, the page says so" {
  tab = open_game()
  tab.set_storage_full(true)
  follow(tab, address_of(twin_taps()))
  tab.click("Keep this night")
  expect tab.has_text(role(:alert), "This browser won't save") and tab.is_enabled("Start")
}

test "the largest night plays to its end from a link, and overflows at the fastest rate" {
  set_time_limit(300s)
  tab = open_game()
  follow(tab, address_of(full_house(1000)))
  send(tab, ["Pip", "Yusuf", "Dara"], "Moon Bath")
  send(tab, ["Nana", "Inès", "Bruno"], "Cedar Sauna")
  send(tab, ["Otto", "Kenji"], "Steam Room")
  send(tab, ["Mabel", "Greta"], "Plunge Pool")
  tab.press("f")
  tab.press("p")
  wait(91s)
  expect tab.texts(css(".figures div:first-child")) == List.filled(4, Text("Bailed 280 L"))
  expect tab.has_text(css(".summary"), "peaked at 18 L")

  follow(tab, address_of(full_house(12_000)))
  tab.click("Start")
  wait(4s)
  expect tab.texts(css(".report h2, .summary"))
    == ["The Moon Bath overflowed", "You held out for 6 of 180 seconds."]
}
