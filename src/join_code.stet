// The code that's needed to sign up, if the operator has set one.
import settings { Secret }
import sha256

const code_letters = ascii_set_where(c => c is 'a'..='z' | 'A'..='Z' | '0'..='9' | '-')

// With no secret, anyone may sign up.
pub type JoinCode { secret: Secret? }

pub fn JoinCode.from_settings() -> JoinCode {
  secret = settings.secret("JOIN_CODE")
  is_valid = match secret {
    some(code) => is_well_formed(code.expose())
    // An empty value is none too, and mustn't leave sign-up open.
    none => not Env.names().has("JOIN_CODE")
  }

  if not is_valid {
    fail settings.invalid("JOIN_CODE", "must be 16 to 100 ASCII letters, digits and hyphens")
  }

  JoinCode { secret }
}

fn is_well_formed(code: Str) -> Bool {
  16 <= code.size <= 100 and code.skip(0, code_letters) == code.size
}

pub fn JoinCode.admits(self, sent: Str?) -> Bool {
  claim result == match @secret {
    some(code) => sent is some(text) and text.bytes == code.expose().bytes
    none => true
  }

  code = @secret else return true
  sent is some(text) and sha256.constant_time_eq(code.expose(), text)
}
