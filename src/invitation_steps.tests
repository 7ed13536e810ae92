// Takes generated steps with people's accounts, and compares the server with a plain model.
import server/scenarios { kill, start }
import ./helpers/accounts { accept, id_of, invited, send_invitation, signed_in }
import ./main { play }
import ./people { Withdrawn }
import ./roles { Role }

with scenarios

type Sender = ada | ben
type Guest = cy | di | ed

// The first admin takes the steps that name no sender.
type Step =
  | invite(Sender, Guest, Role)
  | set_guests_role(Sender, Guest, Role)
  | disable_guest(Guest)
  | withdraw(Guest)
  | accept(Guest)
  | set_role(Sender, Role)
  | disable(Sender)
  | enable(Sender)
  | restart

// `rests_on` is none once they've accepted.
data Account { role: Role, is_disabled: Bool = false, rests_on: Text? = none }

data Model { accounts: Map<Text, Account>, links: Map<Text, Text> = Map() }

fn Model.account(self, name: Str) -> Account { @accounts.get(name) else panic("they're listed") }

fn Model.could_send(self, name: Str, role: Role) -> Bool {
  sender = @account(name)
  not sender.is_disabled and (sender.role is :admin or (sender.role is :staff and role is :member))
}

fn Model.invite(edit self, sender: Str, guest: Str, role: Role) {
  if not @could_send(sender, role) { return }
  if @accounts.get(guest) is some(was) {
    if was.rests_on is none or was.is_disabled or not @could_send(sender, was.role) { return }
  }

  @links[guest] = send_invitation(signed_in(sender), guest, role)
  @accounts[guest] = Account { role, rests_on: sender }
}

fn Model.set_role(edit self, changer: Str, name: Str, role: Role) {
  var changed = copy (@accounts.get(name) else return)
  if not @could_send(changer, :admin) { return }
  if changed.rests_on is not none and changed.role != role { changed.rests_on = changer }
  changed.role = role
  @accounts[name] = changed
  client = signed_in(changer)
  @drop_unfounded(client.send(Server.people.set_role(id_of(client, name), role)))
}

fn Model.set_disabled(edit self, name: Str, is_disabled: Bool) {
  was = @accounts.get(name) else return
  @accounts[name] = Account { ..was, is_disabled }
  admin = signed_in("admin")
  @drop_unfounded(admin.send(Server.people.set_disabled(id_of(admin, name), is_disabled)))
}

// `reported` is what the server told whoever made the change.
fn Model.drop_unfounded(edit self, reported: [Withdrawn]) {
  unfounded = @accounts.keys().filter(name => {
    @account(name).rests_on is some(sender) and not @could_send(sender, @account(name).role)
  })

  expect reported.map(it => it.email).sorted() == unfounded.map(it => "{it}@example.com").sorted()
  @accounts.retain((name, _) => not unfounded.has(name))
}

fn Model.withdraw(edit self, guest: Str) {
  if @accounts.get(guest)?.rests_on is none { return }
  admin = signed_in("admin")
  admin.send(Server.people.withdraw(id_of(admin, guest)))
  @accounts.retain((name, _) => name != guest)
}

// Tries the last link that they were sent, even if it has ended.
fn Model.accept(edit self, guest: Str) {
  link = @links.swap_remove(guest) else return
  is_open = @accounts.get(guest) is some(it) and not it.is_disabled
  expect accept(link) == is_open
  if is_open { @accounts[guest] = Account { role: @account(guest).role } }
}

fn Model.take_step(edit self, step: Step) {
  match step {
    :invite(sender, guest, role) => @invite(sender.name, guest.name, role)
    :set_guests_role(sender, guest, role) => @set_role(sender.name, guest.name, role)
    :disable_guest(guest) => @set_disabled(guest.name, true)
    :withdraw(guest) => @withdraw(guest.name)
    :accept(guest) => @accept(guest.name)
    :set_role(sender, role) => @set_role("admin", sender.name, role)
    :disable(sender) => @set_disabled(sender.name, true)
    :enable(sender) => @set_disabled(sender.name, false)
    :restart => {
      kill()
      start([])
    }
  }
}

test "an invitation lasts just as long as the person it rests on could send it" (
  first_roles: [Role; 3],
  steps: [Step; 10],
) {
  set_time_limit(3m)
  play(() => {
    _ = (invited("ada", :admin), invited("ben", :admin))
    admin = signed_in("admin")
    var model = Model {
      accounts: Map.of(["admin", "ada", "ben"], name => (Text(name), Account { role: :admin })),
    }

    for i, guest in Guest.all {
      model.invite(Sender.all[i % 2].name, guest.name, first_roles[i])
    }

    for step in steps[..] + Guest.all.map(guest => Step.accept(guest)) {
      model.take_step(step)
      everyone = admin.send(Server.people.list())
      expect everyone
          .map(it => (it.name.lower_ascii(), it.role, it.is_disabled, it.is_invited))
          .sorted_by(it => it.0[..])
        == model.accounts
          .map((name, it) => (name, it.role, it.is_disabled, it.rests_on is not none))
          .sorted_by(it => it.0[..])
    }
  })
}
