import tasks
import test_tabs { css, open_tab }
import server/scenarios { becomes_true }
import ./account { join_by_form, joined }
import ./household { Household, invitation_code, make_organizer, person_id }
import ./houses
import ./main { play }

with scenarios

test "a relative follows the link, makes an account and joins" with test_tabs {
  play(() => {
    home = Household()
    organizer = home.ann.open_tab("/houses/{home.id}/family")
    organizer.click("Copy link")
    path: Text = "/join/{home.id}/{invitation_code(home.ann, home.id)}"
    expect organizer.copied() is some(link) and link.starts_with("http") and link.ends_with(path)

    newcomer = open_tab(path, browser: "phone")
    join_by_form(newcomer, "Di")
    expect newcomer.is_visible("Help remember Elm Street")
    newcomer.click("Join the family")
    names = css(".people strong")
    expect becomes_true(5s, () => organizer.texts(names) == ["Ann (you)", "Bo", "Cy", "Di"])
  })
}

test "a replaced link stops working, and says so" with test_tabs {
  play(() => {
    home = Household()
    late = joined("Di").open_tab("/join/{home.id}/{invitation_code(home.ann, home.id)}")
    organizer = home.ann.open_tab("/houses/{home.id}/family")
    organizer.click("Replace link")
    organizer.click("Replace")
    late.click("Join the family")
    expect late.has_text(css("body"), "Ask the organizer for a new one.")
    expect home.ann.send(Server.family.list(home.id)).people.size == 3
  })
}

test "someone who is removed loses the house, and can't come back by the old link" with test_tabs {
  play(() => {
    home = Household()
    old_code = invitation_code(home.ann, home.id)
    bo = home.bo.open_tab("/houses/{home.id}/family")
    ann = home.ann.open_tab("/houses/{home.id}/family")
    ann.click("Options for Bo")
    ann.click("Remove from this house")
    ann.click("Remove")
    expect ann.texts(css(".people strong")) == ["Ann (you)", "Cy"]
    expect becomes_true(5s, () => bo.is_visible("We couldn't find that house among yours."))
    expect home.bo.send(Server.family.accept(home.id, old_code)) fails e and e.kind is :not_found
  })
}

test "someone who is removed leaves their finished lists behind, and nothing else" {
  play(() => {
    home = Household()
    _ = home.recall(home.ann, home.kitchen, [])
    _ = home.recall(home.bo, home.kitchen, ["Kettle"])
    _ = home.jot(home.bo, home.kitchen, ["Radio"])
    home.ann.send(Server.family.remove(home.id, person_id(home.bo, home.id)))
    [kettle] = home.objects(home.ann, home.kitchen) else panic("there should be one object")
    expect kettle.name == "Kettle" and kettle.people == ["Bo"]
  })
}

test "a relative isn't offered the link or the menus, and is refused them" with test_tabs {
  play(() => {
    Household { id, bo, cy, .. } = Household()
    tab = bo.open_tab("/houses/{id}/family")
    expect not tab.is_visible("Copy link") and not tab.is_visible("Options for Cy")
    expect bo.send(Server.family.list(id)).invitation_code is none
    for call in [
      Server.family.replace_link(id),
      Server.family.set_role(id, person_id(bo, id), :organizer),
      Server.family.remove(id, person_id(cy, id)),
    ] {
      expect bo.send(call) fails e and e.message == "Only an organizer can do that."
    }
  })
}

test "no screen sends a relative the invitation link" with test_tabs {
  play(() => {
    home = Household()
    home.ann.send(Server.family.replace_link(home.id))
    tab = home.bo.open_tab("/")
    for path in ["rooms", "missing", "inventory", "family", "details"] {
      tab.visit("/houses/{home.id}/{path}")
      expect not tab.received_text().contains(invitation_code(home.ann, home.id))
    }
  })
}

test "an organizer can't step down alone, even by following their own link" {
  play(() => {
    Household { id, ann, .. } = Household()
    ann_id = person_id(ann, id)
    expect ann.send(Server.family.set_role(id, ann_id, :relative)) fails e and e.kind is :forbidden
    expect ann.send(Server.family.remove(id, ann_id)) fails e and e.kind is :forbidden
    ann.send(Server.family.accept(id, invitation_code(ann, id)))
    expect ann.send(Server.houses.one(id)).is_organizer
  })
}

test "if two organizers demote each other at once, one is left" {
  play(() => {
    Household { id, ann, bo, cy, .. } = Household()
    (both, ids) = ([copy ann, copy bo], [person_id(ann, id), person_id(bo, id)])
    make_organizer(ann, id, bo)
    _ = tasks.map_index(
      2,
      i => both[i].post_call(Server.family.set_role(id, ids[1 - i], :relative)),
    )
    expect cy.send(Server.family.list(id)).people.count(person => person.role is :organizer) == 1
  })
}
