// Helpers for the tests that open the page. There are no tests here.
import json
import test_tabs { BrowserTab, css, open_blank_tab, open_tab, wait }
import ./kitchen { Move }
import ./links { Ticket }
import ./rule_helpers { swap_moves }

// Most of the tests play this party. A star marks something that's turned around.
pub const monday = "/?party=monday-1"

pub const original =
  "milk butter cheese jam beets pickles melon melon carrot* ketchup soy mustard - - -"

pub const scrambled =
  "butter milk mustard jam beets pickles melon melon carrot ketchup soy cheese - - -"

pub const repeat_notice = "You've played this very fridge before, so it isn't added to your record."

// What's drawn at each spot, with a dash for one that's empty.
pub fn drawn(tab: BrowserTab, spots: Int = 15) -> Text {
  List.filled_by(spots, spot => drawn_at(tab, spot)).join(" ")
}

pub fn drawn_at(tab: BrowserTab, spot: Int) -> Text {
  piece = ".piece[data-spot='{spot}']"
  if tab.count(css(piece)) == 0 { return "-" }
  kind = tab.attribute(css("{piece} .grocery"), "data-kind") else panic("a grocery has no kind")
  if tab.count(css("{piece} .turned")) > 0 { "{kind}*" } else { kind }
}

pub fn sit_out_the_party(tab: BrowserTab) {
  tab.click("Close the door")
  wait(5s)
}

pub fn open_scrambled(address: Str = monday) -> BrowserTab {
  tab = open_tab(address)
  sit_out_the_party(tab)
  tab
}

// With no touch screen, it's a window of the same size that has a mouse.
pub fn open_on_phone(
  width: Int,
  height: Int,
  address: Str = monday,
  has_touch: Bool = true,
) -> BrowserTab {
  tab = open_blank_tab()
  if has_touch { tab.add_touch_screen() }
  tab.resize(width, height)
  tab.visit(address)
  tab
}

pub fn open_with_record(record: Str, address: Str = "/") -> BrowserTab {
  tab = open_blank_tab()
  tab.store(:local, "fridge-party", record)
  tab.visit(address)
  tab
}

pub fn spot(number: Int) -> Text { css("#spot-{number}") }

pub fn carry(tab: BrowserTab, from: Int, to: Int) {
  tab.click(spot(from))
  tab.click(spot(to))
}

pub fn carry_by_key(tab: BrowserTab, from: Int, to: Int) {
  tab.press_in(spot(from), "enter")
  tab.press_in(spot(to), "enter")
}

pub fn turn_around(tab: BrowserTab, number: Int) {
  tab.click(spot(number))
  tab.click("Turn")
}

// The keyboard needs no Chromium, and so is much quicker.
pub type Input = keyboard | mouse

pub fn make_moves(tab: BrowserTab, moves: [Move], input: Input = :keyboard) {
  for move in moves {
    match (input, move) {
      (:keyboard, :carry(from, to)) => carry_by_key(tab, from, to)
      (:keyboard, :turn(number)) => tab.press_in(spot(number), "t")
      (:mouse, :carry(from, to)) => carry(tab, from, to)
      (:mouse, :turn(number)) => turn_around(tab, number)
    }
  }
}

// These take three moves, and are for a fridge of twelve.
pub fn swap(tab: BrowserTab, a: Int, b: Int) { make_moves(tab, swap_moves(a, b), input: :mouse) }
pub fn swap_by_key(tab: BrowserTab, a: Int, b: Int) { make_moves(tab, swap_moves(a, b)) }

pub fn move_count(tab: BrowserTab) -> Text { tab.texts(css(".moves b"))[0] }

pub fn finish(tab: BrowserTab) { tab.click("That's how it was") }

// The party that the tab has dealt, until its round ends.
pub fn ticket_in(tab: BrowserTab) -> Ticket {
  kept = json.parse(tab.stored(:session, "fridge-party-round") else panic("no round is kept"))
  Ticket.parse(kept.at("party").text()) else panic("the kept round names no party")
}

// Puts an untouched scramble right, in the stated number of moves.
pub fn restore(tab: BrowserTab, input: Input = :keyboard) {
  make_moves(tab, ticket_in(tab).party().way_back(), input: input)
}

pub fn play_perfectly(tab: BrowserTab) {
  sit_out_the_party(tab)
  restore(tab)
  finish(tab)
}

pub fn leave_untouched(tab: BrowserTab) {
  sit_out_the_party(tab)
  finish(tab)
}

pub fn choose_encore(tab: BrowserTab) { tab.click(css("nav .encore")) }

// It waits out the second in which a click can't close the door or end the round.
pub fn close_sheet(tab: BrowserTab) {
  tab.click("Back to the fridge")
  wait(1s)
}

fn only_text(tab: BrowserTab, selector: Str) -> Text {
  [text] = tab.texts(css(selector)) else panic("{selector} should match one element")
  text
}

pub fn heading(tab: BrowserTab) -> Text { only_text(tab, ".note h2") }
pub fn remark(tab: BrowserTab) -> Text { only_text(tab, ".remark") }

// The box that says what she remembers, which is on the results and in the notebook.
pub data Finding { verdict: Text, reason: Text, bars: List<Text> }

pub fn read_finding(tab: BrowserTab, within: Str) -> Finding {
  Finding {
    verdict: only_text(tab, "{within} .memory h3"),
    reason: only_text(tab, "{within} .memory p"),
    bars: tab.texts(css("{within} .memory li b")),
  }
}

// The note at the end of a round. Only an encore's has a sentence about her level.
pub data Results { heading: Text, stars: Text, score: Text, finding: Finding, level: Text? }

pub fn read_results(tab: BrowserTab) -> Results {
  Results {
    heading: heading(tab),
    stars: tab.name_of(css(".score .stars")),
    score: only_text(tab, ".score p"),
    finding: read_finding(tab, ".note"),
    level: if tab.count(css(".level")) == 0 { none } else { only_text(tab, ".level") },
  }
}

// What the notebook has under "Lately".
pub data Recent { parties: List<Text>, bars: List<Text>, next: Text }

pub fn read_lately(tab: BrowserTab) -> Recent {
  tab.click("Your memory so far")
  var parties = tab.texts(css(".lately ol li"))
  for i in 0..parties.size {
    parties[i] += ", " + tab.name_of(css(".lately ol li:nth-child({i + 1}) .stars"))
  }

  (bars, next) = (tab.texts(css(".lately ul b")), tab.texts(css(".lately .next"))[0])
  close_sheet(tab)
  Recent { parties, bars, next }
}

// What the note calls the party, and what the Encore button says of her level.
pub fn billing(tab: BrowserTab) -> Text { tab.texts(css(".night"))[0] }
pub fn level(tab: BrowserTab) -> Text { tab.texts(css("nav .encore small"))[0] }
