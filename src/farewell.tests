import ./game { Game }
import ./phrasebook { detail_meant }
import ./samples { unwrapped }

test "someone who resigns gets the code and a count, and isn't told the town's secret" {
  page = unwrapped(farewell(Game.new(7).paper, none))
  expect page.contains("CODE OF MANNERS") and page.contains("with 300 subscribers")
  expect page.ends_with("give the right advice for 0.")
}

test "a season that ends reveals what the town cares about" (seed: u64, ending: Ending) {
  paper = Game.new(seed).paper
  page = unwrapped(farewell(paper, ending))
  expect page.contains("What matters here is {question(paper.town.chief)}.")
  expect page.contains("tide tables") == (ending == :dropped)
}

test "Mrs. Abbott names each of the town's three details, the chief one first" (town: Town) {
  named = confession(town, none)
    .split_text("whether ")
    .list()[1..]
    .map(rest => { detail_meant(rest.cut('.').0.cut_text(" and ").0) })

  expect named == [Int(town.chief), Int(town.second), Int(town.third)]
}

test "the send-off depends on the subscribers" {
  expect send_off(:finished, 520).contains("calfskin")
  expect send_off(:finished, 515).contains("tea towel")
  expect send_off(:finished, 420).contains("tea towel")
  expect send_off(:finished, 415).contains("feed store")
  expect send_off(:finished, 300).contains("feed store")
  expect send_off(:finished, 295).contains("soft paper")
}
