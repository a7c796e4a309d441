// Gets a scene its users.
import calls { Edit }
import test_tabs { BrowserTab }
import server/scenarios { Reply, TestClient, anonymous, as_user }
import ../account
import ../people { Person }
import ../reset
import ../roles { Role }
import ./inbox { Mailbox, address_of }

// `Server.FILE.NAME(…)` makes the call that the page would. A client's `send` sends it and returns
// the result, or fails as it would on the page. `post_call` returns the whole reply.
pub fn joined(name: Str) -> TestClient {
  mail = Mailbox(name)
  _ = post_join(name, none)
  as_user(name).with_login(post_join(name, mail.code()))
}

pub fn post_join(name: Str, code: Text?) -> Reply {
  anonymous().post_call(Server.account.join(name, address_of(name), "a-password", code))
}

// The settings in `play` add an admin, who is `signed_in("admin")`.
pub fn signed_in(name: Str) -> TestClient {
  signing_in = Server.account.sign_in(address_of(name), "a-password")
  as_user(name).with_login(anonymous().post_call(signing_in))
}

// Returns the code in their link.
pub fn invite(staff: TestClient, name: Str, role: Role) -> Text {
  mail = Mailbox(name)
  staff.send(Server.people.invite(name, address_of(name), role))
  mail.code()
}

pub fn use_link(code: Str) {
  anonymous().send(Server.reset.set_password(code, "a-password"))
}

// The admin invites them, and they use their link.
pub fn joined_as(name: Str, role: Role) -> TestClient {
  use_link(invite(signed_in("admin"), name, role))
  signed_in(name)
}

// This goes by their address, so it still finds someone who has changed their name.
pub fn person(staff: TestClient, name: Str) -> Person {
  staff.send(Server.people.list()).first_where(it => it.email == address_of(name))
    else panic("not listed")
}

pub fn rename(user: TestClient, name: Str) {
  _ = user.send(Server.account.rename(Edit.of(user.send(Server.account.my_name()), Text(name))))
}

pub fn join_by_form(tab: BrowserTab, name: Str) {
  tab.click("Create an account")
  tab.type("Email", address_of(name))
  tab.type("Name", name)
  tab.type("Password", "a-password")
  mail = Mailbox(name)
  tab.click("Join")
  tab.type("Code", mail.code())
  tab.click("Join")
}

pub fn sign_in_by_form(tab: BrowserTab, name: Str, password: Str) {
  tab.type("Email", address_of(name))
  tab.type("Password", password)
  tab.click("Sign in")
}
