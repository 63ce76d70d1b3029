import test_tabs { css }
import ./pages { open_page }

with test_tabs

test "the trial plot's plants show what they carry" {
  tab = open_page()
  expect tab.texts(css(".plant-card h3")) == ["Kano", "Dwarf 23", "Mopti", "Amber", "Pip"]
  expect tab.texts(css(".origin")) == [
    "Background unknown",
    "Pure line",
    "Background unknown",
    "From Kano × Dwarf 23",
    "From Mopti selfed",
  ]

  // Five tall seedlings leave odds of 2 x (1/2)^5 to 1 that Kano carries short.
  expect tab.texts(css("[data-plant=Kano] .reading"))
    == ["tall, may carry short (1/17)", "early, breeds true", "bristled, carries smooth"]
  expect tab.texts(css("[data-plant=Kano] code")) == ["H?", "ff", "Bb"]
  expect tab.texts(css("[data-plant=Amber] code")) == ["Hh", "Ff", "Bb"]
  expect tab.texts(css("[data-plant=Mopti] code")) == ["Hh", "ff", "bb"]
}

test "a plant's drawing and its bars agree with its words" {
  tab = open_page()
  expect tab.attribute(css("[data-plant=Pip] .plant"), "data-looks") == "short early smooth"
  expect tab.count(css("[data-plant=Pip] .bird")) == 1
    and tab.count(css("[data-plant=Kano] .bird")) == 0
  expect tab.count(css("[data-plant=Pip] .bristle")) == 0
    and tab.count(css("[data-plant=Kano] .bristle")) > 0
  bar = "[data-plant=Kano] [aria-label='HH 94.1%, Hh 5.8%']"
  expect (tab.attribute(css("{bar} [data-makeup=carrier]"), "style") else "").contains("width: 6%")
}
