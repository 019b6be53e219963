import test_tabs { BrowserTab, css }
import server/scenarios { wait }
import ../share/valuations { Description, Valuation }
import ./household { Household }
import ./linking
import ./main { play }
import ./state { EntryDetails, EntryText }

with scenarios

test "nobody else can change an entry, or tell that it's there, not even the organizer" {
  play(() => {
    home = Household()
    kettle = Wording { text: "Kettle" }
    id = home.bo.send(Server.passes.add(home.id, home.kitchen, kettle))
    for other in [copy home.ann, copy home.cy] {
      expect other.send(Server.passes.current(home.id, home.kitchen)).entries.is_empty()
      rewording = Server.passes.update(home.id, id, Edit.of(kettle, Wording { text: "Pan" }))
      expect other.send(rewording) fails e and e.kind is :not_found
      removing = Server.passes.remove(home.id, Seen.of(OwnEntry { id, wording: kettle }))
      expect other.send(removing) fails e and e.kind is :not_found
    }
  })
}

test "a finished entry can't be changed, and a later one goes in the next pass" {
  play(() => {
    home = Household()
    id = copy home.recall(home.bo, home.kitchen, ["Kettle"])[0]
    kettle = Wording { text: "Kettle" }
    rewording = Server.passes.update(home.id, id, Edit.of(kettle, Wording { text: "Pan" }))
    expect home.bo.send(rewording) fails e and e.message.contains("already finished")
    removing = Server.passes.remove(home.id, Seen.of(OwnEntry { id, wording: kettle }))
    expect home.bo.send(removing) fails e and e.message.contains("already finished")

    _ = home.jot(home.bo, home.kitchen, ["Radio"])
    pass = home.bo.send(Server.passes.current(home.id, home.kitchen))
    expect pass.number == 2 and pass.entries.map(entry => copy entry.wording.text) == ["Radio"]
  })
}

test "a screen that's behind can't finish a pass" {
  play(() => {
    home = Household()
    stale = Seen.of(home.bo.send(Server.passes.current(home.id, home.kitchen)).mark)
    _ = home.jot(home.bo, home.kitchen, ["Typed on the phone"])
    expect home.bo.send(Server.passes.finish(home.id, stale)) fails e
      and e.code == "changed_elsewhere"
    expect home.bo.send(Server.passes.current(home.id, home.kitchen)).number == 1
  })
}

test "a list of a thousand long entries can be finished" {
  set_time_limit(3m)
  play(() => {
    home = Household()
    wording = Wording { text: EntryText("壺".repeat(200)), details: EntryDetails("銅".repeat(500)) }
    for _ in 0..1_000 {
      _ = home.cy.send(Server.passes.add(home.id, home.kitchen, wording))
    }

    for person in [copy home.cy, copy home.ann] { _ = home.recall(person, home.kitchen, []) }
    expect home.objects(home.ann, home.kitchen).size == 1_000
  })
}

// The sizes of the requests that vouch for a whole list of words: an unfinished pass, and the
// values in an object. Each has `count` of them.
fn request_sizes(home: Household, room_id: Str, count: Int, words: Str) -> List<Int> {
  ids = home.jot(home.ann, room_id, List.filled(8, words))
  _ = home.jot(home.bo, room_id, List.filled(count, words))
  _ = home.recall(home.ann, room_id, [])
  pairs = ids.chunks(2).map(pair => pair.list())
  for i, pair in pairs {
    home.link(home.ann, [pair[..1], pair[1..]])
    if i < count {
      home.value(home.ann, pair, Valuation { description: Description(words) })
    }
  }

  home.link(home.ann, pairs)
  pass = home.bo.send(Server.passes.current(home.id, room_id))
  [
    Server.passes.finish(home.id, Seen.of(pass.mark)),
    Server.linking.unlink(home.id, home.seen_linked(home.ann, ids), ids),
    Server.linking.undo(home.id, home.seen_linked(home.ann, ids)),
  ].map(call => Int(home.ann.new_call(call).body.size))
}

test "a request that says what was shown doesn't grow with what was typed" {
  play(() => {
    home = Household()
    expect request_sizes(home, home.garage, 4, "壺".repeat(200))
      == request_sizes(home, home.kitchen, 1, "Urn")
  })
}

// The texts are drawn from so few letters that some often move between fields, or between entries.
test "a list is finished just if it's still as it was shown" (was: Wordings, now: Wordings) {
  play(() => {
    home = Household()
    ids = was.map(
      wording => home.bo.send(Server.passes.add(home.id, home.kitchen, wording.spelled()))
    )
    pass = home.bo.send(Server.passes.current(home.id, home.kitchen))
    for i, id in ids {
      if now.get(i) is some(wording) {
        change = Edit.of(was[i].spelled(), wording.spelled())
        _ = home.bo.send(Server.passes.update(home.id, id, change))
      } else {
        home.bo.send(Server.passes.remove(home.id, Seen.of(pass.entries[i])))
      }
    }

    for wording in now[min(was.size, now.size)..] {
      _ = home.bo.send(Server.passes.add(home.id, home.kitchen, wording.spelled()))
    }

    reply = home.bo.post_call(Server.passes.finish(home.id, Seen.of(pass.mark)))
    expect reply.contains("changed_elsewhere") == (now != was)
    number = home.bo.send(Server.passes.current(home.id, home.kitchen)).number
    expect number == if now == was { 2 } else { 1 }
  })
}

table ShortWording | text: Str | details: Str {
  one              | "a"       | ""
  two              | "aa"      | ""
  noted            | "a"       | "a"
}

type Wordings = List<ShortWording> where it.size <= 2

fn ShortWording.spelled(self) -> Wording {
  Wording { text: EntryText(@text), details: EntryDetails(@details) }
}

test "an entry is saved once, even if the server crashes or its disk fails" {
  play(() => {
    home = Household()
    same_call = home.bo.with_header("idempotency-key", "first-entry")
    adding = Server.passes.add(home.id, home.kitchen, Wording { text: "Kettle" })
    _ = simulate(() => same_call.post_call(adding))
    _ = same_call.send(adding)
    expect home.bo.send(Server.passes.current(home.id, home.kitchen)).entries.size == 1
  })
}

// ## Through the page

fn add_by_form(tab: BrowserTab, text: Str) {
  tab.type("What do you remember?", text)
  tab.press_in("What do you remember?", "enter")
}

test "a relative types, corrects and finishes a list" with test_tabs {
  play(() => {
    home = Household()
    tab = home.bo.open_tab("/houses/{home.id}/rooms/{home.kitchen}/pass")
    for text in ["Ketle", "Radio", "Piano"] { add_by_form(tab, text) }
    expect tab.is_focused("What do you remember?") and tab.value("What do you remember?") == ""
    tab.click("Remove Piano")
    tab.click("Edit Ketle")
    tab.type("What it was", "Kettle")
    tab.type("Details", "Copper")
    tab.click("Save")
    expect tab.texts(css(".entries span")) == ["Radio", "Kettle"]
    expect tab.is_visible("Copper") and tab.is_visible("2 things")

    for (answer, next_pass) in [("Keep going", 1), ("Finish", 2)] {
      tab.click("That's all I remember")
      tab.click(answer)
      expect home.bo.send(Server.passes.current(home.id, home.kitchen)).number == next_pass
    }
  })
}

test "finishing waits for whatever has been typed but not added" with test_tabs {
  play(() => {
    home = Household()
    tab = home.bo.open_tab("/houses/{home.id}/rooms/{home.kitchen}/pass")
    tab.type("What do you remember?", "Kettle")
    tab.click("That's all I remember")
    expect tab.has_text(css("body"), "Add it or clear it first.") and not tab.is_visible("Finish")
    tab.type("What do you remember?", "")
    tab.click("That's all I remember")
    expect tab.is_visible("Finish")
  })
}

test "finishing waits for a correction that hasn't been saved" with test_tabs {
  play(() => {
    home = Household()
    _ = home.jot(home.bo, home.kitchen, ["Ring"])
    tab = home.bo.open_tab("/houses/{home.id}/rooms/{home.kitchen}/pass")
    tab.click("Edit Ring")
    tab.type("What it was", "Diamond ring")
    tab.click("That's all I remember")
    expect not tab.is_visible("Finish")
    expect tab.has_text(css("body"), "Save it or cancel it first.")
      and tab.is_focused("What it was")

    (answer, name) = each(("Save", "Diamond ring"), ("Cancel", "Ring"))
    for target in [answer, "That's all I remember", "Finish"] { tab.click(target) }
    expect tab.texts(css(".object-name")) == [name]
  })
}

// This finds the fields by itself, so it covers any that's added to the screen later.
test "a list isn't finished while any field on its screen has typing that isn't saved"
    with test_tabs {
  play(() => {
    home = Household()
    if each(false, true) { _ = home.recall(home.bo, home.kitchen, ["Wok"]) }
    _ = home.jot(home.bo, home.kitchen, ["Ring", "Radio"])
    tab = home.bo.open_tab("/houses/{home.id}/rooms/{home.kitchen}/pass")
    for target in ["Edit Ring", "Edit Radio"] { tab.click(target) }

    field = css(":is(input, textarea):focus")
    var fields_tried = 0
    for presses in 0..20 {
      tab.focus("What do you remember?")
      for _ in 0..presses { tab.press("tab") }
      if tab.count(field) == 0 { continue }
      saved = tab.value(field)
      tab.type(field, "Typed here")
      tab.click("That's all I remember")
      expect not tab.is_visible("Finish")

      tab.focus("What do you remember?")
      for _ in 0..presses { tab.press("tab") }
      tab.type(field, saved)
      fields_tried += 1
    }

    expect fields_tried == tab.count(css("input, textarea"))
    tab.click("That's all I remember")
    expect tab.is_visible("Finish")
  })
}

test "an entry that's too long is explained, and stays in its field" with test_tabs {
  play(() => {
    home = Household()
    tab = home.bo.open_tab("/houses/{home.id}/rooms/{home.kitchen}/pass")
    add_by_form(tab, "x".repeat(201))
    expect tab.is_visible("Name one thing, in up to 200 characters.")
    expect tab.value("What do you remember?").size == 201 and tab.is_visible("0 things")
  })
}

test "an entry is added once, whatever the network does" with test_tabs {
  play(() => {
    home = Household()
    tab = home.bo.open_tab("/houses/{home.id}/rooms/{home.kitchen}/pass")
    tab.set_network(each(:lost_request(1), :lost_reply(1), :repeat(5s)))
    add_by_form(tab, "Kettle")
    wait(45s)
    expect tab.texts(css(".entries span")) == ["Kettle"]
  })
}

test "a correction whose reply is lost is saved, even if the reply was too long to keep"
    with test_tabs {
  play(() => {
    home = Household()
    _ = home.jot(home.bo, home.kitchen, List.filled(20, "Cup") + ["Urn"])
    tab = home.bo.open_tab("/houses/{home.id}/rooms/{home.kitchen}/pass")
    (letter, is_told) = each(("x", false), ("壺", true))
    tab.click("Edit Urn")
    tab.type("Details", letter.repeat(500))
    tab.set_network(:lost_reply(1))
    tab.click("Save")
    wait(45s)
    expect tab.has_text(css("main"), "That was saved, but the server's reply was lost.") == is_told
    pass = home.bo.send(Server.passes.current(home.id, home.kitchen))
    expect pass.entries[20].wording.details == letter.repeat(500)
  })
}

test "the prompts suit the room, and go round" with test_tabs {
  play(() => {
    home = Household()
    tab = home.bo.open_tab("/houses/{home.id}/rooms/{home.kitchen}/pass")
    tab.click("Next prompt")
    expect tab.has_text(css(".prompt"), "Make breakfast")
    for _ in 0..2 { tab.click("Previous prompt") }
    expect tab.is_visible("Prompt 9 of 9")
  })
}
