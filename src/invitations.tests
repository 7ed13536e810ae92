// What becomes of an invitation when its sender is disabled or demoted.
import tasks
import test_tabs { BrowserTab, css }
import server/scenarios { TestClient, anonymous, checkpoint, kill, start, wait }
import ./account
import ./helpers/accounts { accept, id_of, invited, mailed_code, send_invitation, signed_in }
import ./main { play }
import ./people
import ./reset

with scenarios, test_tabs

fn admins() -> (TestClient, TestClient) { (invited("ada", :admin), invited("ben", :admin)) }

fn change(tab: BrowserTab, name: Str, choice: Str) {
  tab.click("Change {name}@example.com")
  tab.click(choice)
}

fn listed(tab: BrowserTab) -> Text {
  tab.texts(css("tbody tr > :nth-child(2)")).join(" ").replace("@example.com", "")
}

// Whether the page's one notice says that just these invitations went.
fn is_told(tab: BrowserTab, whose: Str) -> Bool {
  tab.count(css(".toast")) == 1 and tab.has_text(css(".toast"), "withdrawn: {whose}.")
}

test "disabling an admin withdraws their invitations for good, but not one that was accepted" {
  play(() => {
    (ada, ben) = admins()
    links = [send_invitation(ben, "cy", :admin), send_invitation(ben, "di")]
    expect accept(send_invitation(ben, "ed"))

    tab = ada.open_tab("/people")
    change(tab, "ben", "Disable")
    expect not links.any(link => accept(link))
    expect is_told(tab, "cy (cy@example.com) and di (di@example.com)")
    expect listed(tab) == "ada admin ben ed"
    expect signed_in("ed").send(Server.account.my_name()) == "ed"

    change(tab, "ben", "Enable")
    expect not links.any(link => accept(link))
    expect accept(send_invitation(ada, "di"))
    expect signed_in("di").send(Server.account.my_name()) == "di"
  })
}

test "a demotion withdraws just the invitations that the new role couldn't send" {
  play(() => {
    (ada, ben) = admins()
    links = [send_invitation(ben, "cy", :staff), send_invitation(ben, "di")]
    kill()
    start([])

    tab = ada.open_tab("/people")
    change(tab, "ben", "Make office manager")
    expect listed(tab) == "ada admin ben di" and is_told(tab, "cy (cy@example.com)")
    tab.click("Dismiss")
    change(tab, "ben", "Make employee")
    expect listed(tab) == "ada admin ben" and is_told(tab, "di (di@example.com)")
    change(tab, "ben", "Make admin")
    expect not links.any(link => accept(link))
  })
}

test "an invitation rests on whoever changed its role" {
  play(() => {
    (ada, ben) = admins()
    link = send_invitation(ada, "cy")
    change(ben.open_tab("/people"), "cy", "Make admin")
    tab = ada.open_tab("/people")
    change(tab, "ben", "Disable")
    expect not accept(link)
    expect listed(tab) == "ada admin ben" and is_told(tab, "cy (cy@example.com)")
  })
}

test "an invitation rests on whoever sent it last" {
  play(() => {
    (ada, mia) = (invited("ada", :admin), invited("mia", :staff))
    _ = send_invitation(mia, "di")
    link = send_invitation(ada, "di")
    tab = ada.open_tab("/people")
    change(tab, "mia", "Disable")
    expect listed(tab) == "ada admin di mia" and tab.count(css(".toast")) == 0
    expect accept(link)
  })
}

test "giving an invitation the role that it has doesn't take it over" {
  play(() => {
    (ada, ben) = admins()
    link = send_invitation(ben, "cy", :admin)
    _ = ada.send(Server.people.set_role(id_of(ada, "cy"), :admin))
    _ = ada.send(Server.people.set_disabled(id_of(ada, "ben"), true))
    expect not accept(link)
  })
}

test "whose invitations went is told until it's dismissed, even if the first reply is lost" {
  play(() => {
    (ada, ben) = admins()
    _ = send_invitation(ben, "cy")
    tab = ada.open_tab("/people")
    tab.set_network(:lost_reply(1))
    change(tab, "ben", "Disable")
    wait(1m)
    expect is_told(tab, "cy (cy@example.com)")
  })
}

test "no invitation outlasts a sender who is disabled just as it's accepted, sent or raised" {
  set_time_limit(2m)
  play(() => {
    simulate(only: [], () => {
      (ada, ben) = admins()
      (link, _) = (send_invitation(ben, "cy", :admin), send_invitation(ada, "di"))
      ben_id = id_of(ada, "ben")
      rivals = [
        anonymous().new_call(Server.reset.set_password(link, "a-password")),
        ben.new_call(Server.people.set_role(id_of(ada, "di"), :admin)),
        ben.new_call(Server.people.invite("ed", "ed@example.com", :admin)),
        ada.new_call(Server.people.set_disabled(ben_id, true)),
      ]
      replies = tasks.map_index(4, i => rivals[i].send())
      expect replies[3].status() == 200 and replies.all(it => it.status() < 500)

      // Cy is in just if they accepted, and the others went just if Ben's call was saved.
      worked = replies.map(it => it.status() == 200)
      went = ["cy", "di", "ed"].map(name => replies[3].contains("{name}@example.com"))
      expect went == [not worked[0], worked[1], worked[2]]
      everyone = ada.send(Server.people.list())
      expect everyone.any(it => it.name == "cy") == worked[0]
      still_invited = everyone.filter(it => it.is_invited)
      expect still_invited.size == if worked[1] { 0 } else { 1 }
      expect still_invited.all(it => it.name == "di" and it.role is :member)
    })
  })
}

test "a long list of withdrawn invitations leaves room on a phone, and is hidden with the session" {
  play(() => {
    (ada, ben) = admins()
    for number in 0..40 { _ = send_invitation(ben, "newcomer{number}") }
    tab = ada.open_tab("/people")
    change(tab, "ben", "Disable")
    tab.resize(390, 800)
    wait(1s)
    notice = tab.bounding_box(css(".toast"))
    expect notice.height <= 250.0 and notice.y + notice.height <= 800.0
    expect tab.screen().contains("newcomer39@example.com")

    expect ada.post("/_calls/sign_out", "").status() == 204
    tab.click("Rooms")
    expect tab.is_visible("Your session has ended.") and not tab.screen().contains("newcomer")
  })
}

test "an invitation keeps its sender if it's disabled and enabled, or its invitee gets a new link" {
  play(() => {
    (ada, ben) = admins()
    var link = send_invitation(ben, "cy", :admin)
    if each(true, false) {
      _ = ada.send(Server.people.set_disabled(id_of(ada, "cy"), true))
      _ = ada.send(Server.people.set_disabled(id_of(ada, "cy"), false))
    } else {
      wait(11m)
      since = checkpoint()
      anonymous().send(Server.reset.send_link("cy@example.com"))
      link = mailed_code("cy", since)
    }

    withdrawn = ada.send(Server.people.set_disabled(id_of(ada, "ben"), true))
    expect withdrawn.map(it => it.name) == ["cy"] and not accept(link)
  })
}
