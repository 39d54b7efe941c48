import test_tabs { css }
import server/scenarios
import ./account { signed_in }
import ./main { play }
import ./studio { Class, student }

test "the tutor adds, explains and removes words, and a student only reads them"
    with scenarios, test_tabs {
  play(() => {
    tab = signed_in("admin").open_tab("/words")
    for word in [" Tender ", "restless", "loud"] {
      tab.type("Word", word)
      tab.click("Add word")
    }

    tab.click("Edit restless")
    tab.type("Meaning of restless", "Never settles")
    tab.click("Save")
    tab.click("Remove loud")

    anns = student("ann").open_tab("/words")
    expect anns.texts(css(".terms strong")) == ["restless", "tender"]
    expect anns.is_visible("Never settles")
    expect anns.count(css("main button")) == 0
  })
}

test "a word is listed once, however it's typed" with scenarios {
  play(() => {
    tutor = signed_in("admin")
    tutor.send(Server.word_list.add("naïve", ""))
    expect tutor.send(
      Server.word_list.add(each("NAÏVE", " naïve\u{a0}", "nai\u{308}ve"), "")
    ) fails e and e.message == "“naïve” is already on the list."
  })
}

test "a word is listed once, even if it's pasted with a hidden mark or a ligature" with scenarios {
  play(() => {
    tutor = signed_in("admin")
    tutor.send(Server.word_list.add("fierce", ""))
    expect tutor.send(
      Server.word_list.add(
        each("fierce\u{200b}", "fier\u{ad}ce", "f\u{feff}ierce", "\u{fb01}erce"),
        "",
      )
    ) fails e and e.message == "“fierce” is already on the list."
    expect tutor.send(Server.word_list.add("\u{ad}", "")) fails e and e.kind is :invalid
  })
}

// Each of these changes a word's bytes, and leaves it the same word to a reader.
type Disguise = capitals | split_accents | ligatures | full_width | padding | hidden(Int, Int)
type Disguises = List<Disguise> where it.size <= 4

// These have to stay apart. The last is Persian, in which a hidden mark is part of the spelling.
const different_words: List<Word> = [
  "fierce",
  "fiercer",
  "naïve",
  "naive",
  "maße",
  "masse",
  "far off",
  "faroff",
  "بی\u{200c}قرار",
]

// Soft hyphens, joiners, direction marks, variation selectors and so on.
const hidden_marks: List<Char> = List
  .filled_by(0x1_0000, code => code)
  .filter_map(code => Char.of(code))
  .filter(mark => unicode.is_default_ignorable(mark))

fn Disguise.over(self, word: Str) -> Text {
  match self {
    :capitals => word.replace("f", "F").replace("a", "A")
    :split_accents => unicode.nfd(word)
    :ligatures => word.replace("fi", "\u{fb01}").replace("ff", "\u{fb00}")
    :full_width => word.replace("e", "ｅ")
    :padding => " {word}\u{a0}"
    :hidden(mark, place) => {
      start = unicode.first_graphemes(word, place.floor_mod(8))
      "{start}{hidden_marks[mark.floor_mod(hidden_marks.size)]}{word[start.size..]}"
    }
  }
}

test "the list has each word that a reader can tell apart, once" (
  first: Disguises,
  second: Disguises,
) with scenarios {
  play(() => {
    tutor = signed_in("admin")
    for (disguises, status) in [(first, 200), (second, 400)] {
      for word in different_words {
        var typed = Text(word)
        for disguise in disguises { typed = disguise.over(typed) }
        adding = Server.word_list.add(Word.of(typed) else panic("that's short enough"), "")
        expect tutor.post_call(adding).status() == status
      }
    }

    expect tutor.send(Server.word_list.list()).size == different_words.size
  })
}

test "the suggested words start an empty list, which then fills up at 60" with scenarios {
  play(() => {
    tutor = signed_in("admin")
    tutor.send(Server.word_list.add_suggested())
    expect tutor.send(Server.word_list.list()).size == 24
    expect tutor.send(Server.word_list.add_suggested()) fails e and e.kind is :invalid
    for number in 25..=60 { tutor.send(Server.word_list.add("word {number}", "")) }
    expect tutor.send(Server.word_list.add("more", "")) fails e and e.message.contains("is full")
  })
}

test "a word that's removed by mistake comes back with its meaning" with scenarios, test_tabs {
  play(() => {
    tab = signed_in("admin").open_tab("/words")
    tab.click("Start with suggested words")
    tab.click("Remove restless")
    expect not tab.is_visible("Never lets the eye settle")
    tab.click("Undo")
    expect tab.is_visible("Never lets the eye settle")
  })
}

test "a form offers to show meanings only if its list has some" with scenarios, test_tabs {
  play(() => {
    Class { tess, dev, id, .. } = Class()
    _ = tess.send(Server.word_list.set_meaning("raw", Edit.of("", "Unsmoothed")))
    tab = dev.open_tab("/open")
    expect not tab.is_visible("Unsmoothed")
    tab.click("Show meanings")
    expect tab.is_visible("Unsmoothed")

    tab.visit("/crits/{id}/hang")
    expect tab.is_visible("0 of 3 chosen") and not tab.is_visible("Show meanings")
  })
}

test "a student can't change the list" with scenarios {
  play(() => {
    ann = student("ann")
    expect ann.send(Server.word_list.add("loud", "")) fails e and e.kind is :forbidden
    expect ann.send(Server.word_list.remove("loud")) fails e and e.kind is :forbidden
  })
}
