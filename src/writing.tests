import test_tabs { css }
import server/scenarios { TestClient, becomes_true, wait }
import ./answers
import ./helpers { add_answer, new_helper, new_maintainer, rewrite }
import ./library
import ./main { play }

with scenarios

test "a helper adds an answer, and its topics are tidied" with test_tabs {
  play(() => {
    tab = new_helper("ann").open_tab("/")
    tab.click("Add an answer")
    tab.type("Question", "Slow build")
    tab.paste("Topics", "Builds, cache, builds,")
    tab.type("Reply", "Run `clean` first:\n```sh\nmake clean\n```")
    tab.click("Add to the library")
    expect tab.texts(css("h1")) == ["Slow build"]
    expect tab.texts(css(".topics a")) == ["builds", "cache"]
    expect tab.texts(css(".reply-text > *")) == ["Run clean first:", "sh make clean"]
  })
}

test "a topic of zero-width spaces is dropped, as a blank one is" {
  play(() => {
    ann = new_helper("ann")
    _ = add_answer(ann, "Slow build", "Wait.", ["builds", " ", "\u{200b}"])
    expect ann.send(Server.library.topics()) == ["builds"]
  })
}

test "a mistake in an answer is explained, and what was typed stays" with test_tabs {
  play(() => {
    tab = new_helper("ann").open_tab("/answers/new")
    tab.type("Question", "Slow build")
    tab.type("Reply", "  ")
    tab.click("Add to the library")
    expect tab.is_visible("Write a reply of up to 10,000 characters.")
    expect tab.value("Question") == "Slow build"

    tab.type("Reply", "Wait.")
    tab.paste("Topics", "a, b, c, d, e, f, g,")
    tab.click("Add to the library")
    expect tab.has_text(css("form"), "Choose up to 6 topics")
  })
}

test "an answer is added once, whatever the network does" with test_tabs {
  play(() => {
    ann = new_helper("ann")
    tab = ann.open_tab("/answers/new")
    tab.type("Question", "Slow build")
    tab.type("Reply", "Wait.")
    tab.set_network(each(:lost_request(1), :lost_reply(1), :repeat(5s)))
    tab.click("Add to the library")
    wait(45s)
    expect ann.send(Server.library.find("")).size == 1
  })
}

test "a fix makes a new version, and the old one can still be read" with test_tabs {
  play(() => {
    id = add_answer(new_helper("ann"), "Slow build", "Delete the cache.")
    tab = new_maintainer("mo").open_tab("/answers/{id}")
    tab.click("Fix this answer")
    tab.type("Reply", "Prune the cache.")
    tab.type("What changed (optional)", "Pruning is enough")
    tab.click("Save")
    expect tab.texts(css("article .reply-text")) == ["Prune the cache."]
    expect tab.texts(css(".versions .row")) == ["Version 2 Current", "Version 1"]
    expect tab.is_visible("Pruning is enough")

    tab.click("Show what changed")
    expect tab.has_text(css("article del"), "Delete") and tab.has_text(css("article ins"), "Prune")
    tab.click("Read version 1")
    expect tab.texts(css("article .reply-text")) == ["Delete the cache."]
  })
}

test "a new title alone doesn't make a version" with test_tabs {
  play(() => {
    ann = new_helper("ann")
    tab = ann.open_tab("/answers/{add_answer(ann, "Slow biuld", "Wait.")}/fix")
    tab.type("Question", "Slow build")
    tab.click("Save")
    expect tab.texts(css("h1")) == ["Slow build"] and tab.count(css(".versions li")) == 1
  })
}

test "a new version is announced, and doesn't replace the text that's being read" with test_tabs {
  play(() => {
    ann = new_helper("ann")
    id = add_answer(ann, "Slow build", "Delete the cache.")
    tab = ann.open_tab("/answers/{id}")
    rewrite(new_maintainer("mo"), id, "Prune the cache.")
    expect becomes_true(15s, () => tab.is_visible("Show version 2"))
    expect tab.texts(css("article .reply-text")) == ["Delete the cache."]
    tab.click("Show version 2")
    expect tab.texts(css("article .reply-text")) == ["Prune the cache."]
  })
}

test "a helper may only revise an answer while its current version is hers" with test_tabs {
  play(() => {
    (ann, bo) = (new_helper("ann"), new_helper("bo"))
    id = add_answer(ann, "Slow build", "Wiat.")
    rewrite(ann, id, "Wait.")
    rewrite(new_maintainer("mo"), id, "Prune.")
    saved = Content { title: "Slow build", text: "Prune." }
    undoing = Server.writing.revise(id, Edit.of(saved, Content { ..saved, text: "Wait." }))
    for person in [ann, bo] {
      expect not person.open_tab("/answers/{id}").is_visible("Fix this answer")
      expect person.send(undoing) fails e and e.kind is :forbidden
    }
  })
}

test "one maintainer's fix doesn't silently replace another's" with test_tabs {
  play(() => {
    (mo, mel) = (new_maintainer("mo"), new_maintainer("mel"))
    id = add_answer(mo, "Slow build", "Wait.")
    tab = mo.open_tab("/answers/{id}/fix")
    tab.type("Reply", "Prune.")
    rewrite(mel, id, "Upgrade.")
    tab.click("Save")
    expect tab.has_text(css("form"), "while you were editing")

    first = Content { title: "Slow build", text: "Wait." }
    late = Server.writing.revise(id, Edit.of(first, Content { ..first, text: "Prune." }))
    expect mo.send(late) fails e and e.code == "changed_elsewhere"
    expect mo.send(Server.answers.one(id)).current == 2
  })
}
