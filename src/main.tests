// Scenes run the real main on a simulated network, disk and clock.
import test_tabs { css, open_tab }
import server/scenarios
import ./helpers { joined, mailed, quiet_point, sign_in_by_form }  // `joined` is for stet eval.

// Starts the server and runs a scene. Put any settings that the server needs here, as in "LIMIT=5".
pub fn play(scene: fn()) {
  settings: [Str] = [
    "ADMIN_EMAIL=admin@example.com",
    "ADMIN_PASSWORD=a-password",
    "SMTP={scenarios.mail_relay_address("smtp")}",
    "MAIL_FROM=app@example.com",
    "SITE_URL=https://app.example",
  ]

  scenarios.run(main, settings: settings, scene)
}

test "README.md's example runs as shown" with scenarios, test_tabs {
  play(() => {
    (tab, since) = (open_tab("/"), quiet_point())
    sign_in_by_form(tab, "admin", "a-password")
    tab.click("Add an answer")
    tab.type("Question", "Slow build")
    tab.type("Reply", "Delete the cache.")
    tab.click("Add to the library")
    expect tab.texts(css("article h2")) == ["Version 1"]

    tab.type("Where are you sending it?", "#41")
    tab.click("Record and copy")
    expect tab.is_visible("Version 1 was recorded for #41. It's copied and ready to paste.")

    tab.click("Fix this answer")
    tab.type("Reply", "Prune the cache.")
    tab.click("Version 1, sent to 1 conversation")
    tab.type("Correction", "Don't delete it.")
    tab.click("Save")
    expect tab.texts(css(".versions .row")) == ["Version 2 Current", "Version 1 Misleading"]
    expect tab.texts(css("nav .badge")) == ["1"] and mailed(since) == ["admin"]

    tab.click(css("nav a:has(.badge)"))
    tab.click("Copy the correction")
    expect tab.texts(css(".task h2")) == ["#41"] and tab.copied() == "Don't delete it."
    tab.click("I've followed up in #41")
    expect tab.is_visible("Nobody is waiting for a correction from you.")
    expect tab.texts(css("aside a")) == ["#41"]
  })
}
