import json
import test_tabs { BrowserTab, css, open_blank_tab }
import ../operator { FakeSpeaker, answer, heard, heard_words, open_as }
import ../rules/copying
import ../rules/helpers { learner, letters, review_group }
import ../speaker { Speaker }

with test_tabs, Speaker = FakeSpeaker {}

fn chosen(tab: BrowserTab) -> List<Text> { tab.texts(css(`[aria-pressed="true"]`)) }

test "Words opens at six letters, and says so until then" {
  tab = open_as(learner(5))
  expect tab.is_disabled("Words") and tab.is_visible("Words opens at 6 letters.")
  tab.store(:local, "progress", json.encode(learner(6)))
  expect tab.is_enabled("Words") and not tab.is_visible("Words opens at 6 letters.")
  expect chosen(tab) == ["Groups"]
  tab.click("Words")
  tab.click("Start listening")
  expect heard_words().size == 3 and heard().bytes.all(byte => "KMURES".has(byte))
}

test "a choice waits for the next round, and for a new letter's group, and outlasts a reload" {
  var learned = learner(6)
  learned.record_copy(copying.mark(letters("SSSSSSS"), "SSSSSSS"))
  learned.record_sending(review_group("KS", helpers.tapped("-.- .. .")), [])
  tab = open_as(learned)
  tab.click("Start listening")
  group = heard()
  tab.click("Words")
  expect tab.is_visible("Words will begin with the next round.") and tab.is_focused("Your copy")
  answer(tab, group)
  expect tab.is_visible("You copied 5 of 5") and tab.is_visible("7 of 36")
  expect tab.is_visible("Your new letter comes in a group first.")

  tab.press("enter")
  expect tab.is_visible("Meet N")
  tab.press("enter")
  expect heard_words().size == 1 and heard().has('N')
  answer(tab, heard())
  tab.press("enter")
  expect heard_words().size == 3

  tab.reload()
  expect chosen(tab) == ["Words"]
  tab.click("Start listening")
  played = heard_words()
  tab.click("Groups")
  answer(tab, played.join(" "))
  expect tab.is_visible("You copied 3 of 3")
  tab.press("enter")
  expect heard_words().size == 1
}

// This is in the form that the last version before Words wrote.
const saved_before_words = [
  `{"ear":{"scores":[{"recent":[true,true],"heard":38,"missed":0},`,
  `{"recent":[true],"heard":37,"missed":0},{"recent":[true,false],"heard":29,"missed":1},`,
  `{"recent":[true],"heard":19,"missed":0},{"recent":[true],"heard":10,"missed":0},`,
  `{"recent":[true],"heard":1,"missed":0}],`,
  `"pairs":[{"what":{"earlier":"u","later":"s"},"passes_left":3}],"copies":38},`,
  `"hand":{"rhythms":[{"what":{"fused":["s","e"]},"passes_left":3}],`,
  `"tallies":[["s",{"clean":1,"mistimed":0,"wrong":0}],["e",{"clean":0,"mistimed":1,"wrong":0}]],`,
  `"dots":[100],"sendings":1,"clean_sendings":0}}`,
].join("")

test "progress from before there were words opens in Groups, with nothing lost" {
  tab = open_blank_tab()
  tab.store(:local, "progress", saved_before_words)
  tab.visit("/")
  expect chosen(tab) == ["Groups"] and tab.count(css(".alert")) == 0
  expect tab.count(css(".trouble")) == 2 and tab.is_visible("Hear K: 2 of 10")
  tab.click("Words")
  now = tab.stored(:local, "progress") else ""
  expect now.starts_with(saved_before_words[..saved_before_words.size - 1])
  expect now.ends_with(`"mode":"words"}`)
}
