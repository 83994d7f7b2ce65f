// The encore, as it's played on the page.
import test_tabs { BrowserTab, css, open_tab }
import ./page_helpers {
  billing, carry_by_key, choose_encore, close_sheet, drawn, finish, leave_untouched, level, monday,
  move_count, open_scrambled, open_with_record, play_perfectly, read_lately, read_results,
  repeat_notice, restore, sit_out_the_party, spot, swap_by_key, ticket_in,
}

with test_tabs

// How many dances of each kind the party has, as the bars of an untouched fridge show it.
fn dances(tab: BrowserTab) -> List<Text> {
  leave_untouched(tab)
  read_results(tab).finding.bars
}

test "her first encore takes her to level 2, and a new visit opens the next" {
  tab = open_tab("/")
  tab.click("Encore, level 1")
  expect billing(tab) == "Encore · Level 1, aimed at places" and tab.count(css(".grocery")) == 12
  expect tab.name_of(css("nav [aria-current=true]")) == "Encore, level 1"
  play_perfectly(tab)
  results = read_results(tab)
  expect results.stars == "3 of 3 stars" and results.level == "You're now at level 2."
  expect results.finding.bars == ["2 of 2", "1 of 1", "1 of 1"]
  expect level(tab) == "Level 2" and tab.count(css("nav .earned")) == 0
  tab.click("Your memory so far")
  expect tab.is_visible("You've tidied up after 1 party, and have 0 of the week's 21 stars.")
  close_sheet(tab)

  is_new_visit = each(false, true)
  next = if is_new_visit { open_tab("/") } else { tab }
  if not is_new_visit { tab.click("Another encore") }
  expect billing(next) == "Encore · Level 2, aimed at places" and next.count(css(".grocery")) == 12
  expect dances(next) == ["0 of 3", "0 of 1", "0 of 1"]
}

test "a new visit goes back to the week once a night has been counted" {
  tab = open_tab("/?party=encore-1-places-1")
  leave_untouched(tab)
  tab.visit(monday)
  play_perfectly(tab)
  expect billing(open_tab("/")) == "Tuesday · Strictly ballroom"
}

test "an encore aims at what she missed on a night" {
  tab = open_scrambled()
  swap_by_key(tab, 0, 1)
  has_missed_the_turn = each(true, false)
  if has_missed_the_turn { swap_by_key(tab, 2, 11) } else { tab.press_in(spot(8), "t") }
  finish(tab)
  expect tab.count(css(".level")) == 0
  expect read_lately(tab).next
    == if has_missed_the_turn {
      "Your next encore is level 1, aimed at turns: things that turn around."
    } else {
      "Your next encore is level 1, aimed at groups: changes that break the groups."
    }

  tab.click("Encore, level 1")
  expect (billing(tab), dances(tab))
    == if has_missed_the_turn {
      ("Encore · Level 1, aimed at turns", ["0 of 1", "0 of 1", "0 of 2"])
    } else {
      ("Encore · Level 1, aimed at groups", ["0 of 1", "0 of 2", "0 of 1"])
    }
}

test "a night on which nothing turns doesn't aim her at turns" {
  tab = open_tab("/?party=thursday-1")
  play_perfectly(tab)
  choose_encore(tab)
  expect billing(tab) == "Encore · Level 1, aimed at places"
}

test "Sunday's results lead on to an encore" {
  tab = open_tab("/?party=sunday-1")
  leave_untouched(tab)
  expect tab.texts(css(".note .buttons button")) == ["Another Sunday", "Encore"]
  tab.click("Encore")
  expect billing(tab) == "Encore · Level 1, aimed at places" and tab.address() == "/"
}

fn open_encore_at(start: Int) -> BrowserTab {
  tab = open_with_record("\{\"level\":{start}}")
  tab.click("Encore, level {start}")
  tab
}

test "two stars or three take her up as far as level 8, and one leaves her where she is" {
  set_time_limit(2m)
  (start, milk_turns, stars, end) = each((3, 2, 2, 4), (3, 1, 1, 3), (8, 0, 3, 8))
  tab = open_encore_at(start)
  party = ticket_in(tab).party()
  milk = party.original().spots.find_where(held => held?.kind == :milk) else panic("there's milk")
  sit_out_the_party(tab)
  restore(tab)
  for _ in 0..milk_turns { tab.press_in(spot(milk), "t") }
  finish(tab)
  results = read_results(tab)
  expect results.stars == "{stars} of 3 stars" and level(tab) == "Level {end}"
  expect results.level == "You're now at level {end}."
}

test "an untouched encore catches nothing, and takes her down as far as level 1" {
  (start, aimed, end) = each((3, 3, 2), (1, 2, 1))
  tab = open_encore_at(start)
  leave_untouched(tab)
  results = read_results(tab)
  expect results.stars == "0 of 3 stars" and results.level == "You're now at level {end}."
  expect results.finding.bars == ["0 of {aimed}", "0 of 1", "0 of 1"]
}

test "a link's encore is the same for everyone, and only moves her once, from its own level" {
  set_time_limit(2m)
  link = "/?party=encore-8-groups-5"
  (tab, friend) = (open_tab(link), open_tab("/", browser: "friend"))
  choose_encore(friend)
  play_perfectly(friend)
  friend.visit(link)
  expect tab.count(css(".grocery")) == 24 and drawn(tab, spots: 27) == drawn(friend, spots: 27)
  expect ticket_in(tab) == ticket_in(friend) and level(friend) == "Level 2"
  play_perfectly(tab)
  results = read_results(tab)
  expect results.stars == "3 of 3 stars" and results.level == "You're now at level 1."
  expect results.finding.bars == ["2 of 2", "6 of 6", "2 of 2"]
  expect read_lately(tab).parties == ["Level 8 encore, groups, 3 of 3 stars"]

  tab.visit("/?party=encore-1-turns-5")
  play_perfectly(tab)
  expect level(tab) == "Level 2" and not tab.is_visible(repeat_notice)
  tab.click("Another encore")
  leave_untouched(tab)
  expect level(tab) == "Level 1"
  tab.visit("/?party=encore-1-turns-5")
  play_perfectly(tab)
  expect level(tab) == "Level 1" and tab.is_visible(repeat_notice)
  expect read_lately(tab).parties == [
    "Level 2 encore, places, 0 of 3 stars",
    "Level 1 encore, turns, 3 of 3 stars",
    "Level 8 encore, groups, 3 of 3 stars",
  ]
}

test "an encore stays as it was dealt while another tab changes her level" {
  set_time_limit(2m)
  (first, second) = (open_encore_at(2), open_tab("/"))
  second.click("Encore, level 2")
  sit_out_the_party(second)
  carry_by_key(second, 0, 12)
  before = drawn(second)
  play_perfectly(first)
  expect level(first) == "Level 3" and level(second) == "Level 3" and drawn(second) == before

  second.reload()
  expect billing(second) == "Encore · Level 2, aimed at places"
  expect drawn(second) == before and move_count(second) == "1 move"
  second.click("Undo")
  finish(second)
  results = read_results(second)
  expect results.stars == "0 of 3 stars" and results.level == "You're now at level 3."
  expect results.finding.bars == ["0 of 3", "0 of 1", "0 of 1"]
  for tab in [first, second] {
    expect read_lately(tab).parties
      == ["Level 2 encore, places, 0 of 3 stars", "Level 2 encore, places, 3 of 3 stars"]
  }
}

test "choosing an encore asks before moves are lost, and deals at the level that she has then" {
  (tab, other) = (open_scrambled(), open_tab("/?party=encore-1-turns-5"))
  carry_by_key(tab, 0, 12)
  choose_encore(tab)
  tab.click("Keep tidying")
  expect move_count(tab) == "1 move"
  choose_encore(tab)
  play_perfectly(other)
  tab.click("Leave it")
  expect billing(tab) == "Encore · Level 2, aimed at places"
}

test "an encore can be shared, and its films show each dance and the way back" {
  tab = open_encore_at(5)
  ticket = ticket_in(tab)
  tab.click("Share this fridge")
  expect (tab.copied() else "").ends_with("/?party=encore-5-places-{ticket.seed}")
  leave_untouched(tab)
  tab.click("Fridge cam")
  expect tab.is_visible("Dance 0 of 8")
  tab.click("Way back")
  expect tab.is_visible("Move 0 of {ticket.party().par()}")
}

// Players' browsers hold records like this one, so its names and its shape can't change.
const saved_text = `{"best":{"monday":1},"recall":{"places":{"caught":1,"total":2},"groups":{"caught":1,"total":2},"facings":{"caught":0,"total":3}},"played":["monday-1","encore-1-turns-5"],"level":1,"lately":[{"occasion":{"encore":{"level":1,"aim":"turns"}},"stars":0,"recall":{"places":{"caught":0,"total":1},"groups":{"caught":0,"total":1},"facings":{"caught":0,"total":2}}},{"occasion":{"night":"monday"},"stars":1,"recall":{"places":{"caught":1,"total":1},"groups":{"caught":1,"total":1},"facings":{"caught":0,"total":1}}}]}`

test "a night and an encore are saved as they always have been" {
  tab = open_scrambled()
  swap_by_key(tab, 0, 1)
  swap_by_key(tab, 2, 11)
  finish(tab)
  tab.visit("/?party=encore-1-turns-5")
  leave_untouched(tab)
  expect tab.stored(:local, "fridge-party") == saved_text
}

test "a new visit with that record opens an encore, and its notebook has both parties" {
  tab = open_with_record(saved_text)
  expect billing(tab) == "Encore · Level 1, aimed at turns"
  recent = read_lately(tab)
  expect recent.parties == ["Level 1 encore, turns, 0 of 3 stars", "Monday, 1 of 3 stars"]
  expect recent.bars == ["1 of 2", "1 of 2", "0 of 3"]
  tab.click("Your memory so far")
  expect tab.is_visible("You've tidied up after 2 parties, and have 1 of the week's 21 stars.")
}
