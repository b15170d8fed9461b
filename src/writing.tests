import test_tabs { css }
import server/scenarios { wait }
import ./main { play }
import ./people { new_helper }
import ./library

with scenarios

test "a helper adds an answer, and its topics are tidied" with test_tabs {
  play(() => {
    tab = new_helper("ann").open_tab("/")
    tab.click("Add an answer")
    tab.type("Question", "Slow build")
    tab.paste("Topics", "Builds, cache, builds,")
    tab.type("Reply", "Run `clean` first:\n```sh\nmake clean\n```")
    tab.click("Add to the library")
    expect tab.texts(css("h1")) == ["Slow build"]
    expect tab.texts(css(".topics a")) == ["builds", "cache"]
    expect tab.texts(css(".reply-text > *")) == ["Run clean first:", "make clean"]
  })
}

test "a mistake in an answer is explained, and what was typed stays" with test_tabs {
  play(() => {
    tab = new_helper("ann").open_tab("/answers/new")
    tab.type("Question", "Slow build")
    tab.type("Reply", "  ")
    tab.click("Add to the library")
    expect tab.is_visible("Write a reply of up to 10,000 characters.")
    expect tab.value("Question") == "Slow build"

    tab.type("Reply", "Wait.")
    tab.paste("Topics", "a, b, c, d, e, f, g,")
    tab.click("Add to the library")
    expect tab.has_text(css("form"), "Choose up to 6 topics")
  })
}

test "an answer is added once, whatever the network does" with test_tabs {
  play(() => {
    ann = new_helper("ann")
    tab = ann.open_tab("/answers/new")
    tab.type("Question", "Slow build")
    tab.type("Reply", "Wait.")
    tab.set_network(each(:lost_request(1), :lost_reply(1), :repeat(5s)))
    tab.click("Add to the library")
    wait(45s)
    expect ann.send(Server.library.find("")).size == 1
  })
}
