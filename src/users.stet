// The users that services run as.
import error
import io
import json { Json }

// To Linux, the next number up means no user at all.
pub type UserId = Int where 0 <= it < 0xffff_ffff

pub const root: UserId = 0

// A user as the services file gives it.
pub type User = name(Text) | number(UserId)

pub User is Json { tag = :untagged }

// Whose a process is.
pub data Users { real: UserId, effective: UserId }

fn find_name(passwd: [u8], name: Str) -> UserId? {
  for line in passwd.split('\n') {
    [login, _, number, ..] = line.split(':').list() else continue
    if login == name.bytes { return UserId.of(try number.parse_digits(10)) }
  }

  none
}

pub fn look_up(user: User) -> UserId {
  claim if user is :number(id) { succeeds and result == id }

  match user {
    :number(id) => id
    :name(name) => {
      passwd = io.read("/etc/passwd") catch io.Error { reason: :missing, .. } { [] }
      find_name(passwd, name) else fail error.other("{name} isn't a user in /etc/passwd")
    }
  }
}
