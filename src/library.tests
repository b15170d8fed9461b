import test_tabs { css }
import server/scenarios { TestClient, anonymous, becomes_true }
import ./helpers { add_answer, new_helper }
import ./main { play }

test "a helper finds an answer by its words, or by its topic" with scenarios, test_tabs {
  play(() => {
    ann = new_helper("ann")
    _ = add_answer(ann, "Slow build", "Clear the cache.", ["builds"])
    _ = add_answer(ann, "Proxy error", "Set the proxy's address.", ["network"])
    _ = add_answer(ann, "Cache location", "It's in your home folder.", ["setup", "builds"])
    tab = new_helper("bo").open_tab("/")
    expect tab.texts(css("li h2")) == ["Cache location", "Proxy error", "Slow build"]
    expect tab.texts(css("[aria-label=Topics] button"))
      == ["All topics", "builds", "network", "setup"]

    tab.click("builds")
    expect tab.texts(css("li h2")) == ["Cache location", "Slow build"]
    tab.type("Search the library", "CACHE slow")
    expect becomes_true(2s, () => tab.texts(css("li h2")) == ["Slow build"])
    tab.click("network")
    expect tab.is_visible("No answer matches that. Try fewer words, or add it yourself.")
  })
}

// Returns the id of "Slow build".
fn add_two_answers(author: TestClient) -> Text {
  _ = add_answer(author, "Proxy error", "Set the proxy's address.", ["network"])
  add_answer(author, "Slow build", "Clear the cache.", ["builds"])
}

test "a search goes by its first 50 words" with scenarios {
  play(() => {
    ann = new_helper("ann")
    _ = add_two_answers(ann)
    found = ann.send(Server.library.find("{"cache ".repeat(50)}zebra"))
    expect found.map(it => copy it.title) == ["Slow build"]
    expect ann.send(Server.library.find("{"cache ".repeat(49)}zebra")).is_empty()
  })
}

test "an answer's topic leads to the library, narrowed to that topic" with scenarios, test_tabs {
  play(() => {
    ann = new_helper("ann")
    tab = ann.open_tab("/answers/{add_two_answers(ann)}")
    tab.click("builds")
    expect tab.texts(css("h1")) == ["Library"] and tab.texts(css("li h2")) == ["Slow build"]
  })
}

test "the library starts empty, and a visitor can't read it" with scenarios, test_tabs {
  play(() => {
    expect new_helper("ann").open_tab("/").has_text(css("main"), "There are no answers yet.")
    expect anonymous().send(Server.library.find("")) fails e and e.kind is :signed_out
  })
}
