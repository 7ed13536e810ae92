import tasks
import test_tabs { css }
import server/scenarios { anonymous, checkpoint, stored_rows }
import ../share/requests { tuesdays }
import ./helpers/accounts { id_of, invited, mailed_code, signed_in }
import ./helpers/bookings { book, outline }
import ./helpers/offices { furnish }
import ./main { play }
import ./people
import ./reset
import ./series

test "an admin invites someone as staff, demotes them, and disables them"
    with scenarios, test_tabs {
  play(() => {
    (office, since) = (signed_in("admin").open_tab("/account"), checkpoint())
    office.click("People")
    office.click("Invite someone")
    office.type("Their name", "ann")
    office.type("Their email", "ann@example.com")
    office.type("Their role", "staff")
    office.click("Invite")
    anonymous().send(Server.reset.set_password(mailed_code("ann", since), "a-password"))

    ann = signed_in("ann")
    expect ann.send(Server.people.list()).size == 2
    office.click("Change ann@example.com")
    office.click("Make employee")
    expect ann.send(Server.people.list()) fails e and e.kind is :forbidden
    office.click("Change ann@example.com")
    office.click("Disable")
    expect ann.send(Server.people.list()) fails e and e.kind is :signed_out
  })
}

test "staff can't give a role, or change their equals or an admin" with scenarios {
  play(() => {
    (ann, _) = (invited("ann", :staff), invited("bo", :staff))
    inviting = Server.people.invite("cy", "cy@example.com", :staff)
    expect ann.send(inviting) fails e and e.kind is :forbidden
    for person in ann.send(Server.people.list()) {
      expect ann.send(Server.people.set_disabled(person.id, true)) fails e and e.kind is :forbidden
    }
  })
}

test "an admin can disable another, even the first, but not themselves" with scenarios {
  play(() => {
    (ann, first) = (invited("ann", :admin), signed_in("admin"))
    ann_id = id_of(first, "ann")
    _ = ann.send(Server.people.set_disabled(id_of(ann, "admin"), true))
    expect first.send(Server.people.list()) fails e and e.kind is :signed_out
    expect ann.send(Server.people.set_disabled(ann_id, true)) fails e and e.kind is :forbidden
  })
}

test "a manager withdraws an invitation, which ends its link and frees its address"
    with scenarios, test_tabs {
  play(() => {
    (mia, since) = (invited("mia", :staff), checkpoint())
    mia.send(Server.people.invite("ann", "ann@example.com", :member))
    code = mailed_code("ann", since)
    office = mia.open_tab("/people")
    office.click("Change ann@example.com")
    office.click("Withdraw invitation")
    expect office.texts(css("tbody tr > :nth-child(2)")) == ["admin@example.com", "mia@example.com"]
    expect stored_rows("names").size == 2
    expect anonymous().send(Server.reset.set_password(code, "a-password")) fails _

    ann = invited("ann")
    expect anonymous().send(Server.reset.set_password(code, "another-password")) fails _
    expect ann.send(Server.account.my_name()) == "ann"
  })
}

test "an invitation can't be withdrawn once it's accepted, or from below" with scenarios {
  play(() => {
    (admin, mia, ann) = (signed_in("admin"), invited("mia", :staff), invited("ann"))
    ann_id = id_of(admin, "ann")
    admin.send(Server.people.invite("bo", "bo@example.com", :member))
    admin.send(Server.people.invite("cy", "cy@example.com", :admin))
    before = admin.send(Server.people.list())
    expect admin.send(Server.people.withdraw(ann_id)) fails e and e.code == "in_use"
    expect ann.send(Server.people.withdraw(id_of(admin, "bo"))) fails e and e.kind is :forbidden
    expect mia.send(Server.people.withdraw(id_of(admin, "cy"))) fails e and e.kind is :forbidden
    expect admin.send(Server.people.list()) == before
  })
}

test "an invitation that's accepted just as it's withdrawn ends one way or the other"
    with scenarios {
  play(() => {
    simulate(only: [], () => {
      (admin, since) = (signed_in("admin"), checkpoint())
      admin.send(Server.people.invite("ann", "ann@example.com", :member))
      rivals = [
        anonymous().new_call(Server.reset.set_password(mailed_code("ann", since), "a-password")),
        admin.new_call(Server.people.withdraw(id_of(admin, "ann"))),
      ]
      worked = tasks.map_index(2, i => rivals[i].send().status() == 200)
      expect worked[0] != worked[1]
      expect stored_rows("names").size == if worked[0] { 2 } else { 1 }
      if worked[0] {
        expect signed_in("ann").send(Server.account.my_name()) == "ann"
      }
    })
  })
}

test "a disabled account keeps its series, and can sign in once it's enabled" with scenarios {
  play(() => {
    (admin, ann) = (furnish(), invited("ann"))
    (ann_id, sync) = (id_of(admin, "ann"), book(ann, "Sync", tuesdays()))
    _ = admin.send(Server.people.set_disabled(ann_id, true))
    expect anonymous().send(Server.account.sign_in("ann@example.com", "a-password")) fails _
    expect outline(admin, sync) == "Cedar Cedar Cedar Cedar Cedar"
    _ = admin.send(Server.people.set_disabled(ann_id, false))
    expect signed_in("ann").send(Server.series.mine()).map(it => it.id) == [sync]
  })
}
