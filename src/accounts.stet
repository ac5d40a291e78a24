// Accounts. Nobody joins by themselves, since every account can read the parts lists.
import error
import json { Json }
import server/account
import server/http { Anyone, Created, NoLimit, Reply, Request, Response, SignedIn, Staff }
import server/members
import server/verbs { Verbs }
import ./access { Role }
import ./state { database }

pub fn add_routes(edit router: http.Router<Text>) {
  router.write("POST /logout", log_out)
  router.read("GET /people", list_people)
  router.write("DELETE /people/:id", remove_person)

  // These hash a password, so they get a longer time limit.
  router.with(members.slow, group => {
    group.write("POST /login", log_in)
    group.write("POST /password", change_password)
    group.with(http.Options { sensitive: true }, secret => secret.write("POST /people", add_person))
  })
}

// server/members limits the rate of this itself.
fn log_in(_: Anyone<NoLimit>, request: Request) -> Response {
  members.log_in_by_name(request, database)
}

fn log_out(caller: SignedIn<Text>, request: Request) -> Response {
  members.log_out(request, caller, database)
}

data Person is Json { id: Text, name: Text, role: Role }
data People is Json { people: List<Person> }

fn list_people(_: SignedIn<Text>) -> People {
  People {
    people: database.members().list().items.map(member => {
      Person { id: member.id, name: member.name, role: access.role_numbered(member.role) }
    }),
  }
}

data NewPerson is Json { name: Text, password: Text, role: Role }

fn add_person(admin: Staff<Text>, request: Request, new: NewPerson) -> Response {
  password = members.hash_password(new.password, database)
  database.write(request, admin, (_, tx) => {
    member = members.add_account(edit tx, new.name, password, database)
    members.set_role(edit tx, member.id, new.role.number, members.as_staff(admin), database)
    Created(Person { id: member.id, name: member.name, role: new.role }).respond()
  })
}

// An admin may remove another, but not themselves, so there's always one left.
fn remove_person(admin: Staff<Text>, request: Request, id: Str) -> Response {
  database.write(request, admin, (_, tx) => {
    if id == tx.user_id {
      fail error.conflict("you can't remove yourself", code: "own_account")
    }

    members.remove_account(edit tx, id, members.allowed_by_app(), database)
    http.empty(204)
  })
}

data Passwords is Json { old_password: account.Password, new_password: account.Password }

fn change_password(caller: SignedIn<Text>, request: Request, sent: Passwords) -> Response {
  members.new_password(
    request,
    caller,
    sent.old_password,
    sent.new_password,
    database,
    (_, member) => { member.to_response() },
  )
}
