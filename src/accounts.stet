// Logging in, and the school's roll. Nobody signs up: a teacher enrolls each apprentice.
import json { Json }
import server/http { Anyone, Created, NoLimit, Request, Response, SignedIn, Staff }
import server/members
import server/verbs { Verbs }
import ./state { Apprentice, database }

pub fn add_routes(edit router: http.Router<Text>) {
  router.write("POST /logout", log_out)

  // These hash a password, so they get a longer time limit.
  router.with(members.slow, group => {
    group.write("POST /login", log_in)
    group.write("POST /apprentices", enroll)
  })
}

// server/members limits guessing itself.
fn log_in(_: Anyone<NoLimit>, request: Request) -> Response {
  members.log_in_by_name(request, database)
}

fn log_out(caller: SignedIn<Text>, request: Request) -> Response {
  members.log_out(request, caller, database)
}

data Enrollment is Json { name: Text, password: Text }
data ApprenticeView is Json { id: Text, name: Text }

fn enroll(teacher: Staff<Text>, request: Request, new: Enrollment) -> Response {
  password = members.hash_password(new.password, database)
  database.write(request, teacher, (state, tx) => {
    member = members.add_account(edit tx, new.name, password, database)
    state.apprentices.insert(member.id, Apprentice { name: member.name })
    Created(ApprenticeView { id: member.id, name: member.name }).respond()
  })
}
