import test_tabs { css, wait }
import ../playing { load_marigold, numbers, open_game, pour, tally }

with test_tabs

test "the readings and the picture agree with the Marigold's draft" {
  tab = open_game()

  // She displaces 20 m², and her bilges take 0.63 from a box 14.4 m wide. So she draws 1.43 m.
  expect playing.survey(tab) == ["Level", "216 cm clear"]
  expect numbers(tab, ".ship", "transform") == [0.0, 43.0, 0.0]

  // With 1,200 measures she draws 3.10 m. A lean of 0.7° takes 9 cm from the 50 that are left.
  load_marigold(tab)
  expect playing.survey(tab) == ["0.7° right", "41 cm clear"]
  drawn = numbers(tab, ".ship", "transform")
  expect drawn[1].is_near(93.0, 0.2) and drawn[2].is_near(0.7, 0.05)
  expect numbers(tab, ".needle", "transform")[0].is_near(3.5, 0.25)
}

test "a leaning ship is refused until it's put right" {
  tab = open_game()
  pour(tab, 30, 15, 40)
  expect tab.texts(css(".fault dd")) == ["9.2° left"]
  tab.click("Declare her ready")
  expect tab.texts(css(".refusal")) == ["Departure refused: she leans past the limit."]
  expect tab.count(css(".at-sea")) == 0

  pour(tab, 30, 58, 40)
  pour(tab, 30, 36, 40)
  expect tab.count(css(".refusal")) == 0
  tab.click("Declare her ready")
  expect tab.count(css(".at-sea .cover")) == 3 and tab.is_disabled("Angle")
}

test "an overloaded ship is refused until some grain is shoveled out" {
  tab = open_game()
  load_marigold(tab)
  pour(tab, 30, 35, 29)
  pour(tab, 30, 14, 5)
  pour(tab, 30, 54, 4)

  // She floats at her mark with (3.6 * 14.4 - 20.63) / 0.02 = 1,560 measures.
  expect tally(tab) == ["1,580", "0", "420"] and tab.count(css(".load-mark.underwater")) > 0
  tab.click("Declare her ready")
  expect tab.texts(css(".refusal")) == ["Departure refused: her load mark is underwater."]

  for hold in [2, 2, 3] { tab.click("Shovel out hold {hold}") }
  wait(10s)
  expect tally(tab) == ["1,505", "75", "420"] and tab.count(css(".load-mark.underwater")) == 0
  tab.click("Declare her ready")
  expect tab.is_visible("She has sailed")
}

test "a ship can't be declared ready while it's moving" {
  tab = open_game()
  tab.click("Pour 200")
  wait(1s)
  expect tab.is_disabled("Wait for her to settle")
}

test "sailing short of the order asks first" {
  tab = open_game()
  pour(tab, 30, 41, 25)
  tab.click("Declare her ready")
  expect tab.is_visible("She's 950 measures short, and will earn no stars.")
  tab.click("Keep loading")
  tab.click("Declare her ready")
  tab.click("Sail anyway")
  expect tab.is_visible("She has sailed")
}

test "the clinometer's green sector ends where the needle would be at the limit" {
  sector = numbers(open_game(), ".allowed", "d")
  expect (sector[2] / sector[3]).atan().to_degrees().is_near(3.0 * 5.0, 0.01)
}

test "a refusal doesn't carry over to a fresh start" {
  tab = open_game()
  pour(tab, 30, 15, 40)
  tab.click("Declare her ready")
  expect tab.count(css(".refusal")) == 1
  tab.click("Start over")
  tab.click("Give up")
  expect tab.count(css(".refusal")) == 0
}

test "a refusal gives both reasons, outlasts aiming and waiting, and goes with a shovelful" {
  tab = open_game()
  load_marigold(tab)
  pour(tab, 30, 14, 28)
  tab.click("Declare her ready")
  playing.aim(tab, 50, 50, 5)
  wait(60s)
  expect tab.texts(css(".refusal"))
    == ["Departure refused: her load mark is underwater, and she leans past the limit."]
  tab.click("Shovel out hold 1")
  expect tab.count(css(".refusal")) == 0
}

test "the key that declares her ready gets no answer while she's settling or at sea" {
  tab = open_game()
  load_marigold(tab)
  pour(tab, 30, 35, 3)
  tab.click("Shovel out hold 2")
  tab.press("r")
  expect tab.is_visible("Wait for her to settle") and tab.count(css(".refusal")) == 0
  wait(10s)
  tab.press("r")
  wait(5s)
  tab.press_in("Forces", "r")
  expect tab.is_visible("She has sailed") and tab.count(css(".refusal")) == 0
}
