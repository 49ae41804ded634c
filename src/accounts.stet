// Logging in, and the school's roll. Nobody signs up: a teacher enrolls each apprentice.
import error
import json { Json }
import server/account
import server/http { Anyone, Created, NoLimit, Request, Response, SignedIn, Staff }
import server/members
import server/verbs { Verbs }
import ./paging { Page, Wanted }
import ./rule { Name }
import ./state { Apprentice, database }

pub fn add_routes(edit router: http.Router<Text>) {
  router.write("POST /logout", log_out)
  router.read("GET /apprentices", list)
  router.write("DELETE /apprentices/:id", remove)

  // These hash a password, so they get a longer time limit.
  router.with(members.slow, group => {
    group.write("POST /login", log_in)
    group.write("POST /apprentices", enroll)
    group.write("POST /password", change_password)
    group.write("POST /apprentices/:id/password", reset_password)
  })
}

// server/members limits guessing itself.
fn log_in(_: Anyone<NoLimit>, request: Request) -> Response {
  members.log_in_by_name(request, database)
}

fn log_out(caller: SignedIn<Text>, request: Request) -> Response {
  members.log_out(request, caller, database)
}

data PasswordChange is Json { password: account.Password, new_password: account.Password }

// This ends all of the caller's sessions, so the reply has a new token.
fn change_password(caller: SignedIn<Text>, request: Request, change: PasswordChange) -> Response {
  members.new_password(
    request,
    caller,
    change.password,
    change.new_password,
    database,
    (_, member) => { member.to_response() },
  )
}

data Enrollment is Json { name: Name, password: Text }
data ApprenticeView is Json { id: Text, name: Text, has_left: Bool = false }

fn enroll(teacher: Staff<Text>, request: Request, new: Enrollment) -> Response {
  password = members.hash_password(new.password, database)
  database.write(request, teacher, (state, tx) => {
    member = members.add_account(edit tx, new.name, password, database)
    state.apprentices.insert(member.id, Apprentice { name: member.name })
    Created(ApprenticeView { id: member.id, name: member.name }).respond()
  })
}

fn list(_: Staff<Text>, request: Request, wanted: Wanted) -> Page<ApprenticeView> {
  database.read(request, state => {
    page = state.apprentices.all().page(wanted.from, wanted.limit, (id, apprentice) => {
      ApprenticeView { id, name: apprentice.name, has_left: apprentice.has_left }
    })

    Page { items: page.items, next: page.next }
  })
}

data NewPassword is Json { password: Text }

// This also lets a removed apprentice back in.
fn reset_password(teacher: Staff<Text>, request: Request, id: Str, new: NewPassword) -> Response {
  password = members.hash_password(new.password, database)
  database.write(request, teacher, (state, tx) => {
    if not state.apprentices.update(id, apprentice => { apprentice.has_left = false }) {
      fail error.not_found()
    }

    members.set_password(edit tx, id, password, members.as_staff(teacher), database)
    members.enable(edit tx, id, members.as_staff(teacher), database)
    http.empty(204)
  })
}

// They can't log in until their password is set again, and the school keeps their work.
fn remove(teacher: Staff<Text>, request: Request, id: Str) -> Response {
  database.write(request, teacher, (state, tx) => {
    if not state.apprentices.update(id, apprentice => { apprentice.has_left = true }) {
      fail error.not_found()
    }

    members.disable(edit tx, id, members.as_staff(teacher), database)
    http.empty(204)
  })
}
